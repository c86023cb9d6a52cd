import ./footage { Footage }
import ./samples { Plan, Spot, Tour, trip_through }

// The whole globe's aims from the last event's frame on, with the turn and without it.
data Ending { trip: Itinerary, aims: List<Aim>, unturned: List<Aim> }

fn Ending.new(text: Str, spare_seconds: u8? = 0) -> Ending {
  footage = Footage(text, 1, spare_seconds.map(spare => Int(spare)))
  unturned = camera.follow(camera.targets(footage.story.events, footage.routes, footage.reel))
  aims = footage.shots.map(shot => shot.aim)
  (last_cue, glide) = (footage.last_event(), footage.closing_view())
  expect footage.reel.cues.last() == last_cue and aims[..glide] == unturned[..glide]
  Ending { trip: footage.story.trip, aims: aims[last_cue..], unturned: unturned[last_cue..] }
}

fn degrees_off(aim: Aim, point: Point) -> F64 {
  sphere.degrees_between(sphere.point(aim.north, aim.east), point)
}

// Returns how far each town is from the center of this view.
fn Ending.distances(self, aim: Aim) -> List<F64> {
  var places = List.filled(1, @trip.postcard.place)
  for stop in @trip.stops { places.push_unique(stop.place) }
  places.map(place => degrees_off(aim, place.point()))
}

fn Ending.last_aim(self) -> Aim { @aims[@aims.size - 1] }

fn Ending.towns_seen(self, aim: Aim) -> Int { @distances(aim).count(degrees => degrees < 90) }

// For half a second after the last event, the globe lingers.
const lingering_frames = 14

fn Ending.check(self) {
  // Whether it's hers or the card's, the last event is at her last stop.
  last_stop = @trip.stops[@trip.stops.size - 1].place.point()
  expect @aims[..lingering_frames].all(aim => degrees_off(aim, last_stop) < 85)

  // In degrees a frame, the speed is moderate and never changes with a jolt.
  for angles in [
    @aims[lingering_frames..].map(aim => aim.north),
    @aims[lingering_frames..].map(aim => aim.east),
  ] {
    speeds = List.filled_by(angles.size - 1, i => angles[i + 1] - angles[i])
    expect speeds[0] == 0 and speeds.all(speed => speed.abs() < 5)
    for i in 1..speeds.size { expect (speeds[i] - speeds[i - 1]).abs() < 0.4 }
  }

  // It doesn't move in the last two seconds, even from the frame before them.
  last = @last_aim()
  expect @aims.last_items(2 * 25 + 1).all(aim => aim == last)
  expect last.north.abs() <= 90 and degrees_off(last, last_stop) < 85.001
  expect @towns_seen(last) >= @towns_seen(@unturned[@unturned.size - 1])
}

test "the globe lingers, turns smoothly and stands still, at any length" (tour: Tour, spare: u8?) {
  set_time_limit(120s)
  Ending(tour.text(), spare).check()
}

test "the globe lingers, turns and stands still with poles, opposites, returns and ties" (
  plan: Plan,
  spare: u8?,
) {
  set_time_limit(120s)
  Ending(plan.text(), spare).check()
}

fn check_is_centered(tour: Tour) {
  ending = Ending(tour.text())
  ending.check()
  expect ending.distances(ending.last_aim()).all(degrees => degrees < F64(tour.reach) + 0.5)
}

type NarrowTour = Tour where it.reach <= 70

test "towns within 70 degrees of some point end up no farther from the center" (tour: NarrowTour) {
  set_time_limit(120s)
  check_is_centered(tour)
}

test "towns just 70 degrees from some point are centered, round a pole and across the date line" {
  set_time_limit(120s)
  middle = Spot { north: each(90, -90, 65, 0), east: 180 }
  check_is_centered(Tour {
    middle,
    reach: 70,
    stops: each(2, 5, 60),
    caught_at: 9,
    seed: each(0, 1, 2),
  })
}

test "a crowd of towns doesn't pull the center away from a lone one" {
  crowd = List.filled_by(59, i => sphere.point(0, 70 - F64(i) / 10))
  middle = sphere.middle_of(crowd + [sphere.point(0, -70)], centering_steps)
  expect sphere.degrees_between(middle, sphere.point(0, 0)) < 0.1
}

fn towns_seen_at_end(spots: [Text]) -> Int {
  ending = Ending(trip_through(spots))
  ending.check()
  ending.towns_seen(ending.last_aim())
}

test "if the journey doesn't fit, the globe turns to show more, but never loses her last stop" {
  expect towns_seen_at_end(["0 -110", "0 110", "0 120", "0 130", "0 0"]) == 4
  expect towns_seen_at_end(["0 175", "5 180", "0 -175", "-5 180", "0 0"]) == 1
}

test "the globe doesn't turn for the closing view if any turn would lose a town" {
  expect towns_seen_at_end(["0 89.9", "89.9 0", "0 -89.9", "-89.9 0", "0 0"]) == 5
}

test "a town counts once, however often she visits it" {
  expect towns_seen_at_end(["0 -120", "0 -121", "0 120", "0 120", "0 120", "0 0"]) == 3
}

test "a journey that would put her last stop just past 85 degrees doesn't count as fitting" {
  tour = Tour { middle: Spot { north: 49, east: 51 }, reach: 157, stops: 7, caught_at: 1, seed: 49 }
  Ending(tour.text(), none).check()
}
