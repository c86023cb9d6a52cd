import ./samples { Plan, date_line, trip_of }

fn log_of(text: Str) -> Text { Story(trip_of(text)).log() }

test "a card that is early says how long it will wait" {
  expect log_of(date_line.replace("4d", "3d").replace("5d", "1h"))
    .contains("2027-03-09 23:00 UTC  The card waits in Honolulu: 6 hours 45 minutes early\n")
}

test "a card that never catches her is unclaimed" {
  expect log_of(date_line.replace("5d", "20d"))
    .ends_with("The card is unclaimed in Honolulu: 10 days 4 hours late, with no next stop\n")
}

test "lateness counts from her last visit" {
  text = date_line.replace("21.31 -157.86", "-36.85 174.76").replace("4d", "14d")
  expect log_of(text).contains("The card misses her in Auckland: 4 hours late")
}

test "a name can't send commands to a terminal" {
  expect log_of(date_line.replace("Sydney", "\u{1b}[2J")).contains("posted in \u{fffd}[2J:")
}

test "each caption names the right towns and the right length of time" (plan: Plan) {
  story = Story(trip_of(plan.text()))
  (card, stops) = (story.trip.postcard, story.trip.stops)
  var last_left = Map<Text, Int>()
  for event in story.events {
    caption = story.caption(event)
    (town, detail) = match event.what {
      :arrives(i) => (stops[i].name, local_clock(stops[i].arrive))
      :leaves(i) => {
        last_left[stops[i].name] = event.at
        (stops[i].name, local_clock(stops[i].leave else panic("she leaves this stop")))
      }
      :posted => (card.name, local_clock(card.posted))
      :forwarded(i) | :unclaimed(i) => {
        next = stops.get(i + 1).map(stop => "on to {stop.name}") else "with no next stop"
        (stops[i].name, "{clock.span_text(event.at - last_left[stops[i].name])} late, {next}")
      }
      :waits(i) => {
        delivered = story.chase.delivered() else panic("a card that waits is delivered")
        (stops[i].name, "{clock.span_text(delivered - event.at)} early")
      }
      :delivered(i) =>
        (stops[i].name, "{clock.span_text(event.at - card.posted.instant)} after posting")
    }

    expect caption.headline.ends_with(" {town}") and caption.detail == detail
  }
}
