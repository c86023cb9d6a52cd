// Chooses the view that the film ends on, and turns the globe to it.
import ./camera { Aim }
import ./itinerary { Itinerary }
import ./pacing { Reel }
import ./sphere { Point }

// This leaves the globe standing still for just over two seconds.
const turn_frames = 55

// A town that's any more degrees from the center can't be told from the rim.
const clear_of_rim = 85.0

// Takes the aim for each frame of the film, and replaces those of the closing view.
pub fn add_turn(aims: [Aim], trip: Itinerary, reel: Reel) -> List<Aim> {
  start = reel.closing_view_start()
  goal = final_aim(towns_of(trip), aims[start])
  List.filled_by(aims.size, frame => {
    if frame < start { return aims[frame] }
    if frame >= start + turn_frames { return goal }
    eased(aims[start], goal, F64(frame - start) / F64(turn_frames))
  })
}

// Starts and stops gently, as `progress` goes from 0 to 1.
fn eased(from: Aim, to: Aim, progress: F64) -> Aim {
  share = progress * progress * (3 - 2 * progress)
  Aim {
    north: from.north + (to.north - from.north) * share,
    east: from.east + (to.east - from.east) * share,
  }
}

// The card only goes to her stops, so these are the towns of both trails. Each is listed once.
fn towns_of(trip: Itinerary) -> List<Point> {
  Set.of([trip.postcard.place] + trip.stops.map(stop => stop.place)).map(place => place.point())
}

fn final_aim(towns: [Point], unturned: Aim) -> Aim {
  // This looks straight down, since the camera's usual tilt could put a town behind the rim.
  middle = middle_of(towns)
  centered = Aim { north: sphere.degrees_north(middle), east: unturned.nearest_east(middle) }
  if within(clear_of_rim, centered, towns).size == towns.size { centered } else { unturned }
}

fn within(degrees: F64, aim: Aim, towns: [Point]) -> List<Point> {
  center = sphere.point(aim.north, aim.east)
  least_height = degrees.to_radians().cos()
  towns.filter(town => town.dot(center) >= least_height)
}

const centering_steps = 2500

// Returns the direction of the center of the smallest circle round the towns, if they fit in a
// hemisphere. Each step leans a little more toward the farthest town, as Bădoiu and Clarkson's
// method does. For a circle of 70 degrees, it ends at most tan 70° / √steps radians out, or about 3
// degrees.
fn middle_of(towns: [Point]) -> Point {
  var sum = towns[0]
  for _ in 0..centering_steps {
    sum += towns.min_by(town => town.dot(sum)) else panic("a trip has a town")
  }

  sum
}
