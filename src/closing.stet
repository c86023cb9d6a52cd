// Chooses the view that the film ends on, and glides to it.
import ./camera { Aim }
import ./closeup { Shot, closest, marker_room }
import ./itinerary { Itinerary }
import ./pacing { Reel, Stage }
import ./sphere { Point }
import ./zoom { Limit, max_level }

const glide_frames = Stage.end_of_glide.delay - Stage.closing_view.delay

// A point's height is the cosine of its angle from the view's center, so it's 0 at the rim.
const min_town_height = 0.08716   // Past 85 degrees, a town can't be told from the rim.
const min_last_stop_height = 0.5  // This is 60 degrees, and applies if the journey doesn't fit.

// For a circle of 70 degrees, the middle is then at most about 3 degrees out.
const centering_steps = 2500

// While it pulls back, the turn waits a frame for every this many levels, so that the ground isn't
// swept past while it's still magnified.
const levels_per_wait = 130

// Takes the shot for each frame of the film, and replaces those of the closing view, which both
// turn and zoom. `whole_globe` has the aims that the film would have with no close-ups.
pub fn add_glide(
  shots: [Shot],
  whole_globe: [Aim],
  trip: Itinerary,
  reel: Reel,
  limit: Limit,
) -> List<Shot> {
  claim result.size == shots.size
  claim every frame, shot in shots {
    if frame < reel.start_of(:closing_view) { identical(result[frame], shot) }
  }

  start = reel.start_of(:closing_view)
  goal = final_shot(trip, shots[start].aim, whole_globe[start], limit)
  List.filled_by(shots.size, frame => {
    if frame < start { return shots[frame] }
    if frame >= reel.start_of(:end_of_glide) { return goal }
    on_the_way(shots[start], goal, frame - start)
  })
}

fn on_the_way(from: Shot, to: Shot, frames: Int) -> Shot {
  wait = max(from.level - to.level, 0) / levels_per_wait
  turned = eased(max(frames - wait, 0), glide_frames - wait)
  level = F64(from.level) + F64(to.level - from.level) * eased(frames, glide_frames)
  Shot {
    aim: Aim {
      north: from.aim.north + (to.aim.north - from.aim.north) * turned,
      east: from.aim.east + (to.aim.east - from.aim.east) * turned,
    },
    level: level.round().to_int(0, max_level) else panic("it's between two levels"),
  }
}

// Goes from 0 to 1, and starts and stops gently.
fn eased(frames: Int, length: Int) -> F64 {
  progress = F64(frames) / F64(length)
  progress * progress * (3 - 2 * progress)
}

fn final_shot(trip: Itinerary, from: Aim, unturned: Aim, limit: Limit) -> Shot {
  towns = towns_of(trip)
  last_stop = trip.stops[trip.stops.size - 1].place.point()
  close_up = closest_shot(towns, last_stop, from, limit)
  if close_up.level > 0 { return close_up }

  aim = final_aim(towns, last_stop, unturned)
  Shot { aim: Aim { ..aim, east: aim.east + from.laps_from(unturned.east) }, level: 0 }
}

// As a share of the map's radius, this keeps a dot 9 pixels clear of the rim.
const dot_room = 0.95

// A view that holds the towns holds the legs between them. Her last stop needs more room than
// the others, since the markers are there.
fn closest_shot(towns: [Point], last_stop: Point, from: Aim, limit: Limit) -> Shot {
  middle = sphere.home_in(last_stop, centering_steps, guess => {
    farthest = sphere.farthest_from(guess, towns)
    is_tighter = closest(guess, [last_stop], marker_room) < closest(guess, [farthest], dot_room)
    if is_tighter { last_stop } else { farthest }
  })

  aim = Aim { north: sphere.degrees_north(middle), east: from.nearest_east(middle) }
  most =
    min(closest(aim.center(), towns, dot_room), closest(aim.center(), [last_stop], marker_room))
  Shot { aim, level: zoom.level_of(most, limit) }
}

// The card only goes to her stops, so these are the towns of both trails. Each is listed once.
fn towns_of(trip: Itinerary) -> List<Point> {
  Set.of([trip.postcard.place] + trip.stops.map(stop => stop.place)).map(place => place.point())
}

fn final_aim(towns: [Point], last_stop: Point, unturned: Aim) -> Aim {
  // Turning never leaves fewer towns on the near side, and never takes her last stop off it.
  claim towns.count(town => result.view().faces(town))
    >= towns.count(town => unturned.view().faces(town))
  claim if unturned.view().faces(last_stop) and any town in towns { identical(town, last_stop) } {
    result.view().faces(last_stop)
  }

  // This looks straight down, since the camera's usual tilt could put a town behind the rim.
  middle = sphere.middle_of(towns, centering_steps)
  centered = Aim { north: sphere.degrees_north(middle), east: unturned.nearest_east(middle) }

  if clearly_seen(towns, centered).size == towns.size { return centered }

  // Of the views with the most towns, this has them nearest to its center.
  best = aims_around(last_stop, unturned).max_by(aim => {
    seen = clearly_seen(towns, aim)
    center = aim.center()
    (seen.size, seen.sum(town => town.dot(center)))
  })

  seen_already = towns.count(town => town.dot(unturned.center()) >= 0)
  if best is some(aim) and clearly_seen(towns, aim).size >= seen_already { aim } else { unturned }
}

fn clearly_seen(towns: [Point], aim: Aim) -> List<Point> {
  center = aim.center()
  towns.filter(town => town.dot(center) >= min_town_height)
}

// Returns views 3 degrees apart that show the last stop well. Each is reached the short way round.
fn aims_around(last_stop: Point, unturned: Aim) -> List<Aim> {
  claim every aim in result { last_stop.dot(aim.center()) >= min_last_stop_height }

  var found = List<Aim>()
  for north in -90..=90 by 3 {
    for turn in -180..180 by 3 {
      aim = Aim { north: F64(north), east: unturned.east + F64(turn) }
      if last_stop.dot(aim.center()) >= min_last_stop_height { found.push(aim) }
    }
  }

  found
}
