// Divides screen time among the gaps between events, and gives each frame its instant.
import ./clock { Instant }
import ./events { Event }
import ./routes { Route, Routes }
import ./sphere

pub const frames_per_second = 25

// Every gap gets at least this, even between two events in the same minute.
const min_gap_frames = frames_per_second

// The calendar stands still before the first event and after the last.
pub const opening_frames = 2 * frames_per_second
const closing_frames = 5 * frames_per_second

// The last event keeps the globe for just over half a second, before the closing view.
const lingering_frames = 15

pub type Seconds = Int where 1 <= it <= 3600
type Weight = Int where it >= 1

// Frame f shows `instants[f]`, and event i happens at frame `cues[i]`.
pub data Reel { instants: List<Instant>, cues: List<Size> }

// Returns the first frame of the closing view.
pub fn Reel.closing_view_start(self) -> Int { @instants.size - closing_frames + lingering_frames }

pub data TooShort { seconds_needed: Int }

// With no `seconds`, the film is as long as its story needs.
pub fn pace(events: [Event], routes: Routes, seconds: Seconds?) -> Reel {
  require events.size >= 2, every i in 1..events.size { events[i - 1].at <= events[i].at }

  claim if succeeds { result.instants.is_sorted() and shows_each(result, events) }
  claim if succeeds { result.instants.size == result.cues[events.size - 1] + 125 }
  claim if succeeds and seconds is some(length) { result.instants.size == length * 25 }
  claim fails == (seconds is some(length) and length < events.size + 6)

  weights = List.filled_by(events.size - 1, i => weight(routes, events[i].at, events[i + 1].at))
  fixed = opening_frames + weights.size * min_gap_frames + closing_frames
  spare = if seconds is some(length) { length * frames_per_second - fixed } else { weights.sum() }
  if spare < 0 {
    fail TooShort { seconds_needed: fixed.ceil_div(frames_per_second) }
  }

  lay_out(events, share_out(spare, weights))
}

// Each event has a frame that shows its exact time, and the next is at least a second later.
pub spec fn shows_each(reel: Reel, events: [Event]) -> Bool {
  reel.cues.size == events.size and every i in 0..events.size {
    reel.cues[i] < reel.instants.size
      and reel.instants[reel.cues[i]] == events[i].at
      and (i == 0 or reel.cues[i] >= reel.cues[i - 1] + 25)
  }
}

// Returns how many frames a gap would like on top of the minimum. Doubling a wait adds only a few,
// which is what squeezes long stays. Distance adds more, so that the globe has time to turn.
fn weight(routes: Routes, start: Instant, end: Instant) -> Weight {
  hours = F64(end - start) / F64(clock.hour)
  distance = max(degrees_moved(routes.her, start, end), degrees_moved(routes.card, start, end))
  frames = 1 + 3 * (1 + hours).log2() + distance / 2
  frames.round().to_int(1) else panic("a gap's length and distance are finite")
}

fn degrees_moved(route: Route, start: Instant, end: Instant) -> F64 {
  sphere.degrees_between(route.position(start), route.position(end))
}

// What's rounded off one share is carried to the next, so that no frame is lost.
fn share_out(frames: Size, weights: [Weight]) -> List<Size> {
  require weights.size > 0
  claim result.size == weights.size and result.sum() == frames

  whole = weights.sum()
  var shares = List<Size>(), carry = 0
  for i, weight in weights {
    invariant 0 <= carry < whole and shares.sum() * whole + carry == frames * weights[..i].sum()

    due = frames * weight + carry
    shares.push(due / whole)
    carry = due % whole
  }

  shares
}

fn lay_out(events: [Event], extra_frames: [Size]) -> Reel {
  require extra_frames.size == events.size - 1
  require every i in 1..events.size { events[i - 1].at <= events[i].at }

  claim result.instants.is_sorted() and shows_each(result, events)
  claim result.instants.size == result.cues[events.size - 1] + closing_frames
  claim result.instants.size
    == opening_frames + extra_frames.size * min_gap_frames + extra_frames.sum() + closing_frames

  var reel = Reel {
    instants: List.filled(opening_frames + 1, events[0].at),
    cues: [opening_frames],
  }

  for i, extra in extra_frames {
    invariant reel.instants.is_sorted() and shows_each(reel, events[..i + 1])
    invariant reel.cues[i] == reel.instants.size - 1

    reel.instants.append(even_steps(events[i].at, events[i + 1].at, min_gap_frames + extra))
    reel.cues.push(reel.instants.size - 1)
  }

  reel.instants.grow_by(closing_frames - 1, events[events.size - 1].at)
  reel
}

// Returns the instants that lead from `start` to `end` at a steady rate, not counting `start`.
fn even_steps(start: Instant, end: Instant, steps: Int) -> List<Instant> {
  require start <= end, steps > 0
  claim result.size == steps and result.is_sorted()
  claim start <= result[0] and result[steps - 1] == end

  List.filled_by(steps, step => start + (end - start) * (step + 1) / steps)
}
