// Plays the whole film, and reads the calendar, the journal, the postmark and the ruler.
import time
import ./clock { Instant }
import ./events { Event }
import ./film
import ./footage { scene_of }
import ./samples { ShortPlan, date_line }
import ./story { Story }
import ./viewer { Figure, Still, quoted_after }

fn date_at(instant: Instant) -> time.Date { time.date(Moment.from_seconds(instant)) }

fn clock_at(instant: Instant) -> Text {
  minutes = instant.floor_mod(86_400) / 60
  "{(minutes / 60).zero_pad(2)}:{(minutes % 60).zero_pad(2)}"
}

fn short_date_at(instant: Instant) -> Text {
  date = date_at(instant)
  "{date.day} {time.month_names[date.month - 1].first_bytes(3)} {date.year}"
}

fn Still.only(self, mark: Str) -> Figure {
  found = @find(mark)
  expect found.size == 1
  found[0]
}

// Returns the numbers on the month's page that are inside the ring.
fn ringed_days(still: Still) -> List<Text> {
  ring = still.only("class='today'").at
  still.only("class='month").source.split_text("<text class='day").list()[1..].filter_map(day => {
    x = try (try quoted_after(day, "x='")).to_float()
    y = try (try quoted_after(day, "y='")).to_float()
    if (x - ring.x).hypot(y - ring.y) > 10 { return none }
    copy (try day.cut('>').1).cut('<').0
  })
}

// 1970 began on a Thursday.
const weekdays = ["Thursday", "Friday", "Saturday", "Sunday", "Monday", "Tuesday", "Wednesday"]

fn check_calendar(still: Still, now: Instant) {
  date = date_at(now)
  expect still.only("class='month").words()[0] == "{time.month_names[date.month - 1]} {date.year}"
  expect ringed_days(still) == ["{date.day}"]
  expect still.only("class='weekday").words()[0] == weekdays[now.floor_div(86_400).floor_mod(7)]
  digits = still.only("class='hour").words() + still.only("class='minute").words()
  expect digits.join(":") == clock_at(now)
}

fn check_journal(still: Still, story: Story, told: [Event]) {
  entries = still.find("class='entry").sorted_by(entry => entry.at.y)
  expect entries.size == min(told.size, 5)
  for row, event in told.last_items(5) {
    caption = story.caption(event)
    expect entries[row].words()
      == [short_date_at(event.at), "{clock_at(event.at)} UTC", caption.headline, caption.detail]
    expect entries[row].source.contains("'entry her'") == (event.what is :arrives(_) | :leaves(_))
  }
}

fn check_postmark(still: Still, story: Story, told: [Event]) {
  forwardings = match told.count(event => event.what is :forwarded(_)) {
    0 => "never forwarded"
    count => count.with_noun("forwarding")
  }

  var expected = List<List<Text>>()
  for event in told {
    (verdict, stop) = match event.what {
      :delivered(i) => ("DELIVERED", i)
      :unclaimed(i) => ("UNCLAIMED", i)
      else => continue
    }

    expected.push([
      verdict,
      story.trip.stops[stop].name,
      "{short_date_at(event.at)} · {forwardings}",
    ])
  }

  expect still.find("class='postmark").map(postmark => postmark.words()) == expected
}

// The foot of the playhead is as far along the ruler as the calendar is through the story.
fn check_playhead(still: Still, story: Story, now: Instant) {
  (first, last) = (story.events[0].at, story.events[story.events.size - 1].at)
  [[.., foot]] = still.lines["playhead"] else panic("the playhead is one line")
  expect (foot.x - (130 + 1110 * F64(now - first) / F64(last - first))).abs() < 0.13
}

// Looks at each event's frame, the frame before it, one on the way to the next, and the last of
// all.
fn check_film(text: Str) {
  scene = scene_of(text, spare_seconds: 0)
  story = scene.story
  svg = film.draw(scene)
  cues = scene.reel.cues
  for frame in cues.flat_map(cue => [cue - 1, cue, cue + 12]) + [scene.book.frames - 1] {
    still = Still(svg, scene.book, frame)
    told = story.events[..cues.count(cue => cue <= frame)]
    check_calendar(still, scene.reel.instants[frame])
    check_playhead(still, story, scene.reel.instants[frame])
    check_journal(still, story, told)
    check_postmark(still, story, told)
  }
}

test "the calendar, the journal, the postmark and the ruler keep one time" (plan: ShortPlan) {
  set_time_limit(120s)
  check_film(plan.text())
}

test "the panels keep one time for a card that waits overnight, is on time or is unclaimed" {
  check_film(date_line.replace("4d", "3d").replace("5d", each("1h", "5d", "20d")))
}

test "the panels keep one time at both ends of the calendar, and before 1970" {
  check_film(date_line.replace("2027-03", each("0000-01", "1969-12", "9999-12")))
}
