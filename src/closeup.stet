// Decides where the map closes in, and how far, until closing.stet takes over.
import ./camera { Aim, smoothing_frames }
import ./events { Event }
import ./pacing { Reel, frames_per_second }
import ./routes { Route, Routes }
import ./sphere { Point }
import ./zoom { Level, Limit, level_of }

pub data Shot { aim: Aim, level: Level }

// No step is more than 92 levels, and before frame `end` it holds for 75 frames after closing in.
pub spec fn glides(shots: [Shot], end: Int) -> Bool {
  levels = shots.map(shot => shot.level)
  zoom.is_smooth(levels) and zoom.holds_for(levels, 75, end)
}

// These are shares of the map's radius. Her marker and the card reach 57 pixels from their place.
pub const marker_room = 0.8
const max_pan = 0.138  // This is 39 pixels a frame.

// The film opens on the whole globe for half a second. That's cut short if there wouldn't be time
// to close in on the first hop, hold it and pull back for the next.
const whole_opening_frames = 13
const hurried_opening_frames = 4

// A hop is shown at least this share as close as all that's within four seconds allows. It's a
// little over half, since a middle is only found roughly.
const min_closeness = 0.52
const nearby_frames = 4 * frames_per_second

// It isn't worth leaving the whole globe's camera for less than this, or for under `nearby_frames`.
const min_worthwhile = 1.25

const centering_steps = 200

// A run of frames in which a close-up has to hold the same points. A leg stands for whoever is on
// it, since a close-up that holds both of its ends holds the rest.
data Span { points: List<Point> = [], is_hop: Bool = false, is_stand_in: Bool = false }

// Frame f is in `spans[span_of[f]]`.
pub type Script {
  spans: List<Span>,
  span_of: List<Size>,
  limit: Limit,
  last_cue: Int,
  pub readonly chase_frames: Int,  // The closing view starts from the last of these.
}

pub fn Script.new(events: [Event], routes: Routes, reel: Reel, limit: Limit) -> Script {
  var spans = List<Span>(), span_of = List<Size>()
  for frame, now in reel.instants {
    var span = Span {}
    span.add(routes.her, now)
    span.add(routes.carrier(now), now)

    // Between her going and the card's posting, nobody is drawn, so the nearer of those stands in.
    if span.points.is_empty() {
      span.is_stand_in = true
      is_hers = events[camera.nearest_event(reel.cues, frame)].what.is_hers()
      span.points.push(if is_hers { routes.her.position(now) } else { routes.card.position(now) })
    }

    if spans.last() is not some(last) or last != span { spans.push(span) }
    span_of.push(spans.size - 1)
  }

  last_cue = reel.start_of(:last_event)
  Script { spans, span_of, limit, last_cue, chase_frames: reel.start_of(:closing_view) + 1 }
}

fn Span.add(edit self, route: Route, now: Int) {
  match route.whereabouts(now) {
    :resting(i) => @points.push(route.waypoints[i].point)
    :heading_to(i) => {
      @points.extend([route.waypoints[i - 1].point, route.waypoints[i].point])
      @is_hop = true
    }
    :not_started | :gone => {}
  }
}

fn Script.span(self, frame: Int) -> read Span { @spans[@span_of[frame]] }

// Returns the greatest magnification that keeps the points within this share of the map's radius.
pub fn closest(center: Point, points: [Point], room: F64) -> F64 {
  var least = F64.infinity()
  for point in points {
    least = min(least, if point.dot(center) > 0 { room / point.cross(center).length() } else { 0 })
  }

  least
}

// The view that fits some points best, and its magnification if they reach right to the rim.
data Fit { aim: Aim, magnification: F64 }

// For each frame, fits all that has to be held within `reach` frames of it. A stand-in counts only
// if there's nothing else.
fn Script.fits(self, reach: Int) -> List<Fit> {
  var fits = List<Fit>(), covered = (0, 0)
  for frame in 0..@span_of.size {
    range = (@span_of[max(frame - reach, 0)], @span_of[min(frame + reach, @span_of.size - 1)] + 1)
    if range == covered {
      fits.push(fits[frame - 1])
      continue
    }

    var points = List<Point>()
    spans = @spans[range.0..range.1]
    for span in spans {
      if span.is_stand_in and spans.any(other => not other.is_stand_in) { continue }
      for point in span.points { points.push_unique(point) }
    }

    aim = Aim.over(sphere.middle_of(points, centering_steps))
    fits.push(Fit { aim, magnification: closest(aim.center(), points, 1) })
    covered = range
  }

  fits
}

// Returns how close each frame could be, if the map could get there at once. While neither travels,
// that's no closer than for the hop before or the hop after.
fn Script.best_levels(self) -> List<Level> {
  var levels = @fits(0).map(fit => level_of(fit.magnification * marker_room, @limit))
  for rest in runs(levels.size, frame => not @span(frame).is_hop) {
    allowed = max(levels.get(rest.start - 1) else 0, levels.get(rest.end) else 0)
    for edit level in levels[rest.start..rest.end] { level = min(level, allowed) }
  }

  levels
}

data Run { start: Int, end: Int }

// Returns each unbroken run of frames that pass the test.
fn runs(frames: Int, passes: fn(Int) -> Bool) -> List<Run> {
  var found = List<Run>()
  for frame in 0..frames {
    if not passes(frame) { continue }
    if edit found.last() is some(run) and run.end == frame {
      run.end += 1
    } else {
      found.push(Run { start: frame, end: frame + 1 })
    }
  }

  found
}

// Takes the whole globe's target for each frame. The path is settled first, and then the map comes
// as close as that path allows.
pub fn Script.shots(self, whole_globe: [Aim]) -> List<Shot> {
  frames = @span_of.size
  best = @best_levels()
  fits = @fits(smoothing_frames)
  var ceilings = List.filled(frames, Level(0)), targets = Map<Int, Aim>()
  for run in runs(frames, frame => zoom.magnification_of(best[frame], @limit) >= min_worthwhile) {
    if min(run.end, @last_cue) - run.start < nearby_frames { continue }
    for frame in run.start..run.end { ceilings[frame] = best[frame] }

    // These keep far enough inside the run that no frame outside it is turned. The last event's is
    // kept to the end, so that the map is at rest when the closing view starts.
    first = if run.start == 0 { 0 } else { run.start + smoothing_frames }
    end = if run.end == frames { frames } else { run.end - smoothing_frames }
    for frame in first..end { targets[frame] = fits[min(frame, @last_cue)].aim }
  }

  aims = camera.follow(whole_globe, targets)
  levels = @plan(@made_safe(ceilings, aims))
  List.filled_by(frames, frame => Shot { aim: aims[frame], level: levels[frame] })
}

// Has the last word on shots that have been changed. It pulls back sooner where it has to.
pub fn Script.restrain(self, shots: [Shot]) -> List<Shot> {
  claim result.size == shots.size and glides(result, @chase_frames)

  safe = @made_safe(shots.map(shot => shot.level), shots.map(shot => shot.aim))
  levels = zoom.glide(safe, @chase_frames)
  List.filled_by(shots.size, frame => Shot { ..shots[frame], level: levels[frame] })
}

fn Script.plan(self, ceilings: [Level]) -> List<Level> {
  floors = @floors()
  levels = zoom.plan(floors, after_opening(ceilings, whole_opening_frames), @chase_frames)
  if runs(nearby_frames, frame => levels[frame] < floors[frame]).is_empty() { return levels }
  zoom.plan(floors, after_opening(ceilings, hurried_opening_frames), @chase_frames)
}

fn after_opening(ceilings: [Level], frames: Int) -> List<Level> {
  List.filled(frames, Level(0)) + ceilings[frames..]
}

fn Script.floors(self) -> List<Level> {
  fits = @fits(nearby_frames)
  List.filled_by(fits.size, frame => {
    if @span(frame).is_hop {
      level_of(fits[frame].magnification * min_closeness, @limit)
    } else {
      0
    }
  })
}

// Lowers each level until its frame holds all that it has to, and the ground doesn't move too fast.
fn Script.made_safe(self, levels: [Level], aims: [Aim]) -> List<Level> {
  centers = aims.map(aim => aim.center())
  List.filled_by(levels.size, frame => {
    to_hold = closest(centers[frame], @span(frame).points, marker_room)
    to_pan =
      closest(centers[frame], centers[max(frame - 1, 0)..min(frame + 2, centers.size)], max_pan)
    min(levels[frame], level_of(min(to_hold, to_pan), @limit))
  })
}
