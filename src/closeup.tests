// Checks NOTES.md's rules for close-ups, frame by frame, from the story's own times and places.
import ./footage { Footage }
import ./samples { Plan, Ramble, Spot, Tour }
import ./scene
import ./story { Story }

data Leg { from: Point, to: Point, start: Int, end: Int }

fn legs_of(story: Story) -> List<Leg> {
  var legs = List<Leg>()
  var from = story.trip.postcard.place, start = story.trip.postcard.posted.instant
  for i, landing in story.chase.landings {
    to = story.trip.stops[i].place
    legs.push(Leg { from: from.point(), to: to.point(), start, end: landing.at })
    from = to
    start = landing.held_until
  }

  for i, stop in story.trip.stops[1..] {
    before = story.trip.stops[i]
    left = before.leave else panic("she has another stop")
    (here, there) = (before.place.point(), stop.place.point())
    legs.push(Leg { from: here, to: there, start: left.instant, end: stop.arrive.instant })
  }

  legs
}

// Returns where each is if they're drawn and at rest, and both ends of the legs being traveled.
fn due(story: Story, legs: [Leg], now: Int) -> List<Point> {
  var points = List<Point>()
  for leg in legs.filter(leg => leg.start < now < leg.end) { points.extend([leg.from, leg.to]) }
  for stop in story.trip.stops {
    if stop.arrive.instant <= now and not stop.is_left_before(now) {
      points.push(stop.place.point())
    }
  }

  mailed = legs[..story.chase.landings.size]
  for i, leg in mailed {
    since = if i == 0 { leg.start } else { mailed[i - 1].end }
    if since <= now <= leg.start { points.push(leg.from) }
  }

  last = mailed[mailed.size - 1]
  if last.end <= now <= (story.chase.delivered() else now) { points.push(last.to) }
  points
}

// Tries the circle on every two of the points, and through every three.
fn most_times(points: [Point]) -> F64 {
  var centers = copy points
  for i, a in points {
    for j, b in points[..i] {
      centers.push(a + b)
      for c in points[..j] { centers.extend([(b - a).cross(c - a), (c - a).cross(b - a)]) }
    }
  }

  var least = 90.0
  for center in centers.filter(center => center.length() > 1e-14) {
    least = min(least, points.map(point => sphere.degrees_between(center, point)).max() else 0)
  }

  1 / least.to_radians().sin()
}

fn Footage.pixels_off(self, frame: Int, point: Point) -> F64 {
  degrees = sphere.degrees_between(@shots[frame].aim.center(), point)
  284 * @times(frame) * min(degrees, 90).to_radians().sin()
}

fn Footage.check_glides(self) {
  expect @shots[0].aim.east != @shots[1].aim.east
  for frame in 0..@shots.size {
    expect 1 <= @times(frame) <= if frame < 4 { 1 } else { F64(@limit) }
  }

  var closed_in = -1000
  for frame in 1..@shots.size {
    (before, after) = (@times(frame - 1), @times(frame))
    expect max(before, after) / min(before, after) <= 1.1
    if max(before, after) > 1 {
      expect @pixels_off(frame, @shots[frame - 1].aim.center()) <= 40
      expect @pixels_off(frame - 1, @shots[frame].aim.center()) <= 40
    }

    if after > before { closed_in = frame }
    if after < before and frame <= @closing_view() { expect frame - closed_in > 75 }
  }
}

fn Footage.check_ending(self, whole_globe: [Shot]) {
  last = @last_frame()
  for frame in @last_two_seconds() - 1..last {
    expect (@shots[frame].aim, @times(frame)) == (@shots[last].aim, @times(last))
  }

  var towns = List.filled(1, @story.trip.postcard.place.point())
  for stop in @story.trip.stops { towns.push_unique(stop.place.point()) }
  if @times(last) > 1 {
    expect towns.all(town => @pixels_off(last, town) < 284 - 10)
  } else {
    expect sphere.degrees_between(@shots[last].aim.center(), whole_globe[last].aim.center()) < 1e-6
  }

  // The markers take at most a fifth of the radius.
  expect @times(last) >= min(0.79 * most_times(towns), F64(@limit))
}

fn Footage.check(self) {
  whole_globe = scene.shoot(@story, @routes, @reel, 1)
  @check_glides()
  @check_ending(whole_globe)
  legs = legs_of(@story)
  dues = @reel.instants.map(now => due(@story, legs, now))
  var nearby = List<Point>(), best = 1.0
  for frame, now in @reel.instants {
    times = @times(frame)
    if times > 1 {
      expect dues[frame].all(point => @pixels_off(frame, point) < 284 - 55)
    }

    if frame > @last_event() { continue }
    if (frame == 0 or dues[frame] != dues[frame - 1] or frame % 9 == 0)
        and not dues[frame].is_empty()
        and most_times(dues[frame]) < 1.2 {
      off = sphere.degrees_between(@shots[frame].aim.center(), whole_globe[frame].aim.center())
      expect times == 1 and off < 1e-6
    }

    if legs.any(leg => leg.start < now < leg.end) {
      var points = List<Point>()
      for near in dues[max(frame - 100, 0)..frame + 101] {
        for point in near { points.push_unique(point) }
      }

      if points != nearby { best = most_times(points) }
      nearby = points
      expect times >= min(best, F64(@limit)) / 2
    } else {
      // If two legs tie for being the one before or after, the longer counts.
      before = legs.filter(leg => leg.end <= now).max_by(leg => (leg.end, -leg.from.dot(leg.to)))
      after = legs.filter(leg => leg.start >= now).min_by(leg => (leg.start, leg.from.dot(leg.to)))
      expect [before, after].any(
        side => side is some(leg) and times <= most_times([leg.from, leg.to])
      )
    }
  }
}

test "close-ups keep every rule, on legs of any size and at any length" (
  ramble: Ramble,
  limit: Limit,
  spare: u8?,
) {
  set_time_limit(120s)
  Footage(ramble.text(), limit, spare.map(seconds => Int(seconds) / 8)).check()
}

test "close-ups keep every rule at the closest, in the shortest film" (ramble: Ramble) {
  set_time_limit(120s)
  Footage(ramble.text(), 30, 0).check()
}

test "close-ups keep every rule with poles, opposites, returns and ties" (
  plan: Plan,
  limit: Limit,
  spare: u8?,
) {
  set_time_limit(120s)
  Footage(plan.text(), limit, spare.map(seconds => Int(seconds) / 8)).check()
}

type SmallTour = Tour where it.stops <= 12 and it.reach <= 70

test "close-ups keep every rule on a journey that ends in one, or only just doesn't" (
  tour: SmallTour,
  limit: Limit,
) {
  set_time_limit(120s)
  Footage(tour.text(), limit, 0).check()
}

test "a card that's posted far away, soon after she has gone, doesn't spoil her last hop" {
  Footage(Ramble { start: Spot { north: 0, east: 179 }, stops: 2, seed: 372 }.text(), 30, 6).check()
}

test "after a close-up, a turn of just 180 degrees goes the same way as it does with --zoom 1" {
  Footage(Ramble { start: Spot { north: 0, east: 179 }, stops: 6, seed: 5640 }.text(), 30, 5)
    .check()
}

test "pulling back for a wide ending doesn't start too soon after closing in" {
  Footage(Ramble { start: Spot { north: 0, east: 179 }, stops: 6, seed: 29958 }.text(), 30, 2)
    .check()
}

// The first event starts a short hop, and a far one follows.
const hasty_start = """
  postcard Toledo
    at     39.9 -4
    posted 2027-01-01 00:00 +00:00
  stop Madrid
    at     40.4 -3.7
    mail   1h
    arrive 2027-01-01 01:00 +00:00
    leave  2027-01-DAY 02:00 +00:00
  stop Far
    at     FAR
    mail   1h
    arrive 2027-02-01 00:00 +00:00
  """

test "the map closes in, holds and pulls back in time for a long leg just after four seconds" {
  set_time_limit(120s)
  far = each("-40.4 176.3", "0 -78.5", "4 -3.7", "20 -3.7", "33 -3.7", "90 0")
  text = hasty_start.replace("FAR", far).replace("DAY", each("01", "02", "09", "30"))
  Footage(text, 30, each(0..8)).check()
}

test "the opening turn doesn't hold back the close-up of a first hop" {
  Footage(Ramble { start: Spot { north: 0, east: 179 }, stops: 4, seed: 575832 }.text(), 30, 1)
    .check()
}

test "a swing round a pole for a long leg doesn't hold back the close-up of the hop before" {
  Footage(Ramble { start: Spot { north: 89, east: 179 }, stops: 5, seed: 207057 }.text(), 30, 1)
    .check()
}

test "a long leg right over the pole doesn't hold back the close-up of the hop before" {
  text = hasty_start.replace("40.4 -3.7", "60 10").replace("39.9 -4", "60 10")
  Footage(text.replace("FAR", "48 -170").replace("DAY", each("02", "09", "30")), 30, each(0..8))
    .check()
}

test "when there's no hurry, the whole globe shows for the first half second" {
  opening = Footage(hasty_start.replace("FAR", "39 -3").replace("DAY", "09"), each(2, 20, 30), none)
  for frame in 0..13 { expect opening.times(frame) == 1 }
  expect opening.times(51) >= F64(opening.limit) / 2
}

test "her first hop is shown close, though the card is posted far away four seconds later" {
  set_time_limit(120s)
  text = hasty_start
    .replace("39.9 -4", each("-40.4 176.3", "0 -78.5", "4 -3.7", "33 -3.7"))
    .replace("2027-01-01 00:00", "2027-02-{each("02", "09", "28")} 00:00")
    .replace("FAR", "39.9 -4")
    .replace("01-DAY 02:00", "01-01 01:00")
    .replace("2027-02-01 00:00", "2027-01-01 01:01")
  Footage(text, 30, each(0..10)).check()
}

const examples = embed "../examples/"

test "the examples' close-ups keep every rule, with no jump at longitude 180 between the Samoas" {
  set_time_limit(120s)
  (_, text) = each(examples)
  Footage(text.utf8_lossy(), each(1, 2, 20, 30), each(none, 0, 40)).check()
}

test "close-ups keep every rule in an hour's film, where a minute's hop takes thousands of frames" {
  set_time_limit(120s)
  Footage(hasty_start.replace("FAR", "39 -3").replace("01-DAY 02:00", "01-31 23:59"), 30, 3588)
    .check()
}
