// Decides which way the globe faces in each frame.
import ./clock { Instant }
import ./pacing { opening_frames }
import ./routes { Routes }
import ./sphere { Point }
import ./view { View }

// In degrees. From one frame to the next, `east` runs on past 180 rather than jumping back.
pub data Aim { north: F64, east: F64 }

// How far the subject may be from the center, so that the other one fits in too.
const max_lean = 48.0

// The globe tilts only part of the way. From straight above, an arc looks like a ruled line, and
// near a pole a small move would spin the whole picture.
const tilt_share = 2.0 / 3.0

// Each aim is averaged with this many on either side, to take the jolt out of starts and stops.
const smoothing_frames = 14

// The globe turns this far during the opening, in the direction that the Earth does.
const opening_turn = 70.0

pub fn Aim.view(self) -> View { View.over(@north, @east) }

pub fn aims(routes: Routes, instants: [Instant]) -> List<Aim> {
  var targets = List<Aim>()
  for now in instants {
    point = target(routes, now)
    var east = sphere.degrees_east(point)
    if targets.last() is some(before) { east += ((before.east - east) / 360).round() * 360 }
    targets.push(Aim { north: sphere.degrees_north(point) * tilt_share, east })
  }

  List.filled_by(targets.size, frame => {
    aim = smoothed(targets, frame)
    opening_left = F64(max(opening_frames - frame, 0)) / F64(opening_frames)
    Aim { ..aim, east: aim.east + opening_turn * opening_left.powi(2) }
  })
}

// Aims halfway between the two. If they're too far apart for that, it favors the card while only
// the card is moving, and otherwise her.
fn target(routes: Routes, now: Instant) -> Point {
  her = routes.her.position(now)
  card = routes.carrier(now).position(now)
  whereabouts = (routes.her.whereabouts(now), routes.card.whereabouts(now))
  match whereabouts {
    (_, :not_started) => her
    (:not_started | :gone, _) => card
    (:resting(_), :heading_to(_)) => lean(card, her)
    else => lean(her, card)
  }
}

fn lean(subject: Point, other: Point) -> Point {
  arc = sphere.shortest_arc(subject, other)
  arc.after(min(arc.degrees / 2, max_lean))
}

// Nearer frames count for more, and the first and last stand in for those beyond the ends.
fn smoothed(targets: [Aim], frame: Int) -> Aim {
  var north = 0.0, east = 0.0
  for offset in -smoothing_frames..=smoothing_frames {
    aim = targets[(frame + offset).clamp(0, targets.size - 1)]
    weight = F64(smoothing_frames + 1 - offset.abs()) / F64((smoothing_frames + 1).pow(2))
    north += aim.north * weight
    east += aim.east * weight
  }

  Aim { north, east }
}
