// Decides which way the whole globe faces in each frame, until closing.stet takes over.
import ./clock { Instant }
import ./events { Event }
import ./pacing { Reel, frames_per_second, opening_frames }
import ./routes { Route, Routes }
import ./sphere { Point }
import ./view { View }

// In degrees. From one frame to the next, `east` runs on past 180 rather than jumping back.
pub data Aim { north: F64, east: F64 }

// The one that the globe favors, if the two are too far apart for both to be in view.
type Subject = her | card

// An event has the globe to itself for this many frames on either side.
const event_frames = frames_per_second / 2

// How far the subject may be from the center, so that the other one fits in too.
const max_lean = 48.0

// The globe tilts only part of the way. From straight above, an arc looks like a ruled line, and
// near a pole a small move would spin the whole picture.
const tilt_share = 2.0 / 3.0

// Each aim is averaged with this many on either side, to take the jolt out of starts and stops.
pub const smoothing_frames = 14

// The globe turns this far during the opening, in the direction that the Earth does.
const opening_turn = 70.0

// It turns less if it opens into a close-up, so as not to hold that back.
const close_up_opening_turn = 35.0

pub fn Aim.over(point: Point) -> Aim {
  Aim { north: sphere.degrees_north(point), east: sphere.degrees_east(point) }
}

pub fn Aim.view(self, magnification: F64 = 1) -> View { View.over(@north, @east, magnification) }

pub fn Aim.center(self) -> Point { sphere.point(@north, @east) }

// Returns the point's longitude, as it's reached from this aim the short way round.
pub fn Aim.nearest_east(self, point: Point) -> F64 {
  east = sphere.degrees_east(point)
  east + @laps_from(east)
}

// Returns the whole turns, in degrees, that bring a longitude nearest to this aim's.
pub fn Aim.laps_from(self, east: F64) -> F64 { ((@east - east) / 360).round() * 360 }

// Returns where the whole globe would face in each frame, if it could turn at once.
pub fn targets(events: [Event], routes: Routes, reel: Reel) -> List<Aim> {
  var found = List<Aim>()
  for frame, now in reel.instants {
    point = target(routes, now, subject_of(events, routes, reel, frame))
    east = found.last()?.nearest_east(point) else sphere.degrees_east(point)
    found.push(Aim { north: sphere.degrees_north(point) * tilt_share, east })
  }

  found
}

// Turns smoothly after a target for each frame. Where a frame has a close-up's, that replaces the
// whole globe's, and is reached and left the short way round.
pub fn follow(whole_globe: [Aim], close_ups: Map<Int, Aim> = Map()) -> List<Aim> {
  var path = List<Aim>(), laps = 0.0
  for frame, usual in whole_globe {
    aim = close_ups.get(frame) else usual
    if frame > 0 and (close_ups.has(frame) or close_ups.has(frame - 1)) {
      laps = path[frame - 1].laps_from(aim.east)
    }

    path.push(Aim { ..aim, east: aim.east + laps })
  }

  turn = if close_ups.has(0) { close_up_opening_turn } else { opening_turn }
  List.filled_by(path.size, frame => {
    aim = smoothed(path, frame)
    opening_left = F64(max(opening_frames - frame, 0)) / F64(opening_frames)
    Aim { ..aim, east: aim.east + turn * opening_left.powi(2) }
  })
}

// Every hop starts and ends with an event of its own, so turning to each event shows each hop,
// whatever the other one is doing.
fn subject_of(events: [Event], routes: Routes, reel: Reel, frame: Size) -> Subject {
  nearest = nearest_event(reel.cues, frame)
  owner: Subject = if events[nearest].what.is_hers() { :her } else { :card }
  if (reel.cues[nearest] - frame).abs() <= event_frames { return owner }

  now = reel.instants[frame]
  match (routes.her.whereabouts(now), routes.card.whereabouts(now)) {
    (:heading_to(_), :heading_to(_)) => owner
    (_, :not_started) => :her
    (:not_started | :gone, _) | (_, :heading_to(_)) => :card
    else => :her
  }
}

pub fn nearest_event(cues: [Size], frame: Size) -> Int {
  next = min(cues.partition_point(cue => cue < frame), cues.size - 1)
  if next > 0 and frame - cues[next - 1] < cues[next] - frame { next - 1 } else { next }
}

// Aims halfway between the two, or as near to that as the subject allows.
fn target(routes: Routes, now: Instant, subject: Subject) -> Point {
  match subject {
    :her => lean(routes.her, routes.carrier(now), now)
    :card => lean(routes.carrier(now), routes.her, now)
  }
}

fn lean(subject: Route, other: Route, now: Instant) -> Point {
  if other.whereabouts(now) is :not_started | :gone { return subject.position(now) }
  arc = sphere.shortest_arc(subject.position(now), other.position(now))
  arc.after(min(arc.degrees / 2, max_lean))
}

// Nearer frames count for more, and the first and last stand in for those beyond the ends.
fn smoothed(path: [Aim], frame: Int) -> Aim {
  var north = 0.0, east = 0.0
  for offset in -smoothing_frames..=smoothing_frames {
    aim = path[(frame + offset).clamp(0, path.size - 1)]
    weight = F64(smoothing_frames + 1 - offset.abs()) / F64((smoothing_frames + 1).pow(2))
    north += aim.north * weight
    east += aim.east * weight
  }

  Aim { north, east }
}
