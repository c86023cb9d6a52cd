import ./samples { Plan, Ramble, date_line, rome, then_naples, trip_of }

fn log_of(text: Str) -> Text { Story(trip_of(text)).log() }

test "a card that is early says how long it will wait" {
  expect log_of(date_line.replace("4d", "3d").replace("5d", "1h"))
    .contains("2027-03-09 23:00 UTC  The card waits in Honolulu: 6 hours 45 minutes early\n")
}

test "a card that never catches her is unclaimed" {
  expect log_of(date_line.replace("5d", "20d"))
    .ends_with("The card is unclaimed in Honolulu: 10 days 4 hours late, with no next stop\n")
}

test "lateness counts from her last visit" {
  text = date_line.replace("21.31 -157.86", "-36.85 174.76").replace("4d", "14d")
  expect log_of(text).contains("The card misses her in Auckland: 4 hours late")
}

const namesakes = """
  postcard Rome
    at 41.91 12.49
    posted 2027-05-02 10:00 +02:00
  stop Rome
    at 41.90 12.50
    mail 3d
    arrive 2027-05-01 12:00 +02:00
    leave 2027-05-04 09:00 +02:00
  stop Vatican City
    at 41.90 12.45
    mail 1d
    arrive 2027-05-04 10:00 +02:00
    leave 2027-05-04 18:00 +02:00
  stop Rome
    at 42.41 12.50
    mail 1d
    arrive 2027-05-04 20:00 +02:00
    leave 2027-05-06 09:00 +02:00
  stop Rome
    at 41.9 12.500
    mail 1d
    arrive 2027-05-06 11:00 +02:00
  """

test "namesakes that are farther apart, neighbors and the sender are places of their own" {
  expect log_of(namesakes) == """
    2027-05-01 10:00 UTC  She reaches Rome: local time Sat 1 May 12:00 (UTC+02:00)
    2027-05-02 08:00 UTC  The card is posted in Rome: local time Sun 2 May 10:00 (UTC+02:00)
    2027-05-04 07:00 UTC  She leaves Rome: local time Tue 4 May 09:00 (UTC+02:00)
    2027-05-04 08:00 UTC  She reaches Vatican City: local time Tue 4 May 10:00 (UTC+02:00)
    2027-05-04 16:00 UTC  She leaves Vatican City: local time Tue 4 May 18:00 (UTC+02:00)
    2027-05-04 18:00 UTC  She reaches Rome: local time Tue 4 May 20:00 (UTC+02:00)
    2027-05-05 08:00 UTC  The card misses her in Rome: 1 day 1 hour late, on to Vatican City
    2027-05-06 07:00 UTC  She leaves Rome: local time Thu 6 May 09:00 (UTC+02:00)
    2027-05-06 08:00 UTC  The card misses her in Vatican City: 1 day 16 hours late, on to Rome
    2027-05-06 09:00 UTC  She reaches Rome: local time Thu 6 May 11:00 (UTC+02:00)
    2027-05-07 08:00 UTC  The card misses her in Rome: 1 day 1 hour late, on to Rome
    2027-05-08 08:00 UTC  She gets the card in Rome: 6 days after posting

    """
}

test "a name can't send commands to a terminal" {
  expect log_of(date_line.replace("Sydney", "\u{1b}[2J")).contains("posted in \u{fffd}[2J:")
}

test "a card that lands at a shut counter waits for it to open" {
  expect log_of(rome) == """
    2027-05-01 10:00 UTC  She reaches Rome: local time Sat 1 May 12:00 (UTC+02:00)
    2027-05-02 09:00 UTC  The card is posted in London: local time Sun 2 May 10:00 (UTC+01:00)
    2027-05-06 16:30 UTC  The card waits in Rome: the counter opens in 14 hours 30 minutes
    2027-05-07 07:00 UTC  She gets the card in Rome: 4 days 22 hours after posting
    2027-05-10 07:00 UTC  She leaves Rome: local time Mon 10 May 09:00 (UTC+02:00)

    """
}

test "she gets a card that lands in the counter's last minute, but not in the next" {
  expect log_of(rome.replace("7h 30m", "6h")) == """
    2027-05-01 10:00 UTC  She reaches Rome: local time Sat 1 May 12:00 (UTC+02:00)
    2027-05-02 09:00 UTC  The card is posted in London: local time Sun 2 May 10:00 (UTC+01:00)
    2027-05-06 15:00 UTC  She gets the card in Rome: 4 days 6 hours after posting
    2027-05-10 07:00 UTC  She leaves Rome: local time Mon 10 May 09:00 (UTC+02:00)

    """
  expect log_of(rome.replace("7h 30m", "6h 1m")) == """
    2027-05-01 10:00 UTC  She reaches Rome: local time Sat 1 May 12:00 (UTC+02:00)
    2027-05-02 09:00 UTC  The card is posted in London: local time Sun 2 May 10:00 (UTC+01:00)
    2027-05-06 15:01 UTC  The card waits in Rome: the counter opens in 15 hours 59 minutes
    2027-05-07 07:00 UTC  She gets the card in Rome: 4 days 22 hours after posting
    2027-05-10 07:00 UTC  She leaves Rome: local time Mon 10 May 09:00 (UTC+02:00)

    """
}

const nepal = """
  postcard Delhi
    at 28.61 77.21
    posted 2027-04-01 10:00 +05:30
  stop Kathmandu
    at 27.72 85.32
    mail 3d
    arrive 2027-04-05 23:20 +05:45
    leave 2027-04-09 12:00 +05:45
    open 10:00 16:00
  """

test "a card that is early says only that, though it waits for the counter too" {
  expect log_of(nepal) == """
    2027-04-01 04:30 UTC  The card is posted in Delhi: local time Thu 1 Apr 10:00 (UTC+05:30)
    2027-04-04 04:30 UTC  The card waits in Kathmandu: 1 day 13 hours 5 minutes early
    2027-04-05 17:35 UTC  She reaches Kathmandu: local time Mon 5 Apr 23:20 (UTC+05:45)
    2027-04-06 04:15 UTC  She gets the card in Kathmandu: 4 days 23 hours 45 minutes after posting
    2027-04-09 06:15 UTC  She leaves Kathmandu: local time Fri 9 Apr 12:00 (UTC+05:45)

    """
}

const samoa = """
  title Two Samoas
  postcard Suva
    at -18.14 178.44
    posted 2027-08-02 09:00 +12:00
  stop Apia
    at -13.83 -171.76
    mail 4d
    open 13:00 16:00
    arrive 2027-08-01 15:00 +13:00
    leave 2027-08-05 08:00 +13:00
  stop Pago Pago
    at -14.28 -170.70
    mail 1d 20h
    open 08:30 15:00
    arrive 2027-08-04 08:35 -11:00
  """

test "a card that lands after she has left goes straight on from a shut counter" {
  expect log_of(samoa) == """
    2027-08-01 02:00 UTC  She reaches Apia: local time Sun 1 Aug 15:00 (UTC+13:00)
    2027-08-01 21:00 UTC  The card is posted in Suva: local time Mon 2 Aug 09:00 (UTC+12:00)
    2027-08-04 19:00 UTC  She leaves Apia: local time Thu 5 Aug 08:00 (UTC+13:00)
    2027-08-04 19:35 UTC  She reaches Pago Pago: local time Wed 4 Aug 08:35 (UTC-11:00)
    2027-08-05 21:00 UTC  The card misses her in Apia: 1 day 2 hours late, on to Pago Pago
    2027-08-07 17:00 UTC  The card waits in Pago Pago: the counter opens in 2 hours 30 minutes
    2027-08-07 19:30 UTC  She gets the card in Pago Pago: 5 days 22 hours 30 minutes after posting

    """
}

test "if she leaves while the card waits, it's unclaimed or goes on when the counter opens" {
  text = rome.replace("05-10 09:00", "05-07 08:00")
  expect log_of(text).lines()[2..] == [
    "2027-05-06 16:30 UTC  The card waits in Rome: the counter opens in 14 hours 30 minutes",
    "2027-05-07 06:00 UTC  She leaves Rome: local time Fri 7 May 08:00 (UTC+02:00)",
    "2027-05-07 07:00 UTC  The card is unclaimed in Rome:"
      + " she left 1 hour before the counter opened, with no next stop",
  ]

  expect log_of(text + then_naples).lines()[4..] == [
    "2027-05-07 07:00 UTC  The card misses her in Rome:"
      + " she left 1 hour before the counter opened, on to Naples",
    "2027-05-07 09:00 UTC  She reaches Naples: local time Fri 7 May 11:00 (UTC+02:00)",
    "2027-05-08 07:00 UTC  She gets the card in Naples: 5 days 22 hours after posting",
  ]
}

test "even a card that is early misses her, if the counter is shut for all of her stay" {
  expect log_of(nepal.replace("04-09 12:00", "04-06 09:59")).lines()[1..] == [
    "2027-04-04 04:30 UTC  The card waits in Kathmandu: 1 day 13 hours 5 minutes early",
    "2027-04-05 17:35 UTC  She reaches Kathmandu: local time Mon 5 Apr 23:20 (UTC+05:45)",
    "2027-04-06 04:14 UTC  She leaves Kathmandu: local time Tue 6 Apr 09:59 (UTC+05:45)",
    "2027-04-06 04:15 UTC  The card is unclaimed in Kathmandu:"
      + " she left 1 minute before the counter opened, with no next stop",
  ]
}

const overnight = """
  postcard London
    at 51.51 -0.13
    posted 2027-05-02 10:00 +01:00
  stop Rome
    at 41.90 12.50
    mail 1d
    open 09:00 17:00
    arrive 2027-05-06 18:00 +02:00
    leave 2027-05-07 08:00 +02:00
  """

test "a card that came days early isn't called late, when she only stays overnight" {
  expect log_of(overnight) == """
    2027-05-02 09:00 UTC  The card is posted in London: local time Sun 2 May 10:00 (UTC+01:00)
    2027-05-03 09:00 UTC  The card waits in Rome: 3 days 7 hours early
    2027-05-06 16:00 UTC  She reaches Rome: local time Thu 6 May 18:00 (UTC+02:00)
    2027-05-07 06:00 UTC  She leaves Rome: local time Fri 7 May 08:00 (UTC+02:00)
    2027-05-07 07:00 UTC  The card is unclaimed in Rome: she left 1 hour before the counter opened, with no next stop

    """
}

const on_to_naples = """
  postcard London
    at 51.51 -0.13
    posted 2027-05-02 10:00 +01:00
  stop Rome
    at 41.90 12.50
    mail 4d 7h 30m
    open 09:00 17:00
    arrive 2027-05-01 12:00 +02:00
    leave 2027-05-07 06:45 +02:00
  stop Naples
    at 40.85 14.27
    mail 2d 12h
    open 09:00 17:00
    arrive 2027-05-07 08:00 +02:00
    leave 2027-05-09 19:00 +02:00
  """

test "a card that waited in Rome is still late in Naples, if it lands after she has left" {
  expect log_of(on_to_naples) == """
    2027-05-01 10:00 UTC  She reaches Rome: local time Sat 1 May 12:00 (UTC+02:00)
    2027-05-02 09:00 UTC  The card is posted in London: local time Sun 2 May 10:00 (UTC+01:00)
    2027-05-06 16:30 UTC  The card waits in Rome: the counter opens in 14 hours 30 minutes
    2027-05-07 04:45 UTC  She leaves Rome: local time Fri 7 May 06:45 (UTC+02:00)
    2027-05-07 06:00 UTC  She reaches Naples: local time Fri 7 May 08:00 (UTC+02:00)
    2027-05-07 07:00 UTC  The card misses her in Rome: she left 2 hours 15 minutes before the counter opened, on to Naples
    2027-05-09 17:00 UTC  She leaves Naples: local time Sun 9 May 19:00 (UTC+02:00)
    2027-05-09 19:00 UTC  The card is unclaimed in Naples: 2 hours late, with no next stop

    """
}

test "each caption names the right towns and the right length of time" (plan: Plan) {
  story = Story(trip_of(plan.text()))
  (card, stops) = (story.trip.postcard, story.trip.stops)
  var last_left = Map<Text, Int>()
  for position, event in story.events {
    caption = story.caption(event)
    (town, detail) = match event.what {
      :arrives(i) => (stops[i].name, local_clock(stops[i].arrive))
      :leaves(i) => {
        last_left[stops[i].name] = event.at
        (stops[i].name, local_clock(stops[i].leave else panic("she leaves this stop")))
      }
      :posted => (card.name, local_clock(card.posted))
      :forwarded(i) | :unclaimed(i) => {
        next = stops.get(i + 1).map(stop => "on to {stop.name}") else "with no next stop"
        span = clock.span_text(event.at - last_left[stops[i].name])
        if story.events.any(other => other.what == :waits(i)) {
          (stops[i].name, "she left {span} before the counter opened, {next}")
        } else {
          (stops[i].name, "{span} late, {next}")
        }
      }
      :waits(i) => {
        later = story.events[position + 1..]
        if later.first_where(next => next.what == :arrives(i)) is some(arrival) {
          (stops[i].name, "{clock.span_text(arrival.at - event.at)} early")
        } else {
          opening = later.first_where(next => not next.what.is_hers()) else panic("a wait ends")
          (stops[i].name, "the counter opens in {clock.span_text(opening.at - event.at)}")
        }
      }
      :delivered(i) =>
        (stops[i].name, "{clock.span_text(event.at - card.posted.instant)} after posting")
    }

    expect caption.headline.ends_with(" {town}") and caption.detail == detail
  }
}

// This reads the log alone, as the writer would. Each of a ramble's stops has a name of its own.
test "a card that has waited is never called late, and the counter is blamed only as it opens" (
  ramble: Ramble,
) {
  text = Ramble { ..ramble, has_counters: true }.text()
  lines = log_of(text).lines()
  for line in lines.filter(line => line.contains(" misses her ") or line.contains(" unclaimed ")) {
    town = line.cut_text(" in ").1?.cut(':').0 else panic("it happens in a town")
    has_waited = lines.any(other => other.contains("The card waits in {town}:"))
    expect line.contains(" late, ") == not has_waited
    expect line.contains(" before the counter opened, ") == has_waited
    if has_waited {
      stop = text.split_text("stop ").first_where(stop => stop.starts_with("{town}\n")) else ""
      expect stop.contains("\nopen {line[11..16]} ")  // A ramble's clocks are all on UTC.
    }
  }
}
