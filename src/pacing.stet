// Divides screen time among the gaps between events, and gives each frame its instant.
import ./clock { Instant }
import ./events { Event }
import ./routes { Route, Routes }
import ./sphere

pub const frames_per_second = 25

// Every gap gets at least this, even between two events in the same minute.
const min_gap_frames = frames_per_second

// The calendar stands still before the first event and after the last.
pub const opening_frames = 2 * frames_per_second
const ending_frames = 5 * frames_per_second

// The ending's timetable. Each stage starts this many frames after the last event.
pub table Stage    | delay: Int {
  last_event       | 0   // Its place stays in view for just over half a second.
  closing_view     | 15  // The trails become whole, and the map glides away from this frame's shot.
  end_of_glide     | 70  // The map has arrived, though its magnification may still be catching up.
  standstill       | 74  // Every later frame repeats this one's shot, so none of them has moved.
  last_two_seconds | 75  // The names are chosen afresh, and her last stop is named.
}

pub type Seconds = Int where 1 <= it <= 3600
type Weight = Int where it >= 1

// Frame f shows `instants[f]`, and event i happens at frame `cues[i]`.
pub data Reel { instants: List<Instant>, cues: List<Size> }

// Returns the stage's first frame.
pub fn Reel.start_of(self, stage: Stage) -> Int {
  // Other claims name these stages, so this holds them to the times that the user is promised:
  // five seconds from the end, just over half a second after that, and two seconds from the end.
  claim if stage == :last_event { result == @instants.size - 5 * 25 }
  claim if stage == :closing_view { result == @instants.size - 5 * 25 + 15 }
  claim if stage == :last_two_seconds { result == @instants.size - 2 * 25 }

  @instants.size - ending_frames + stage.delay
}

pub data TooShort { seconds_needed: Int }

// With no `seconds`, the film is as long as its story needs.
pub fn pace(events: [Event], routes: Routes, seconds: Seconds?) -> Reel {
  require events.size >= 2, every i in 1..events.size { events[i - 1].at <= events[i].at }

  claim if succeeds { result.instants.is_sorted() and shows_each(result, events) }
  claim if succeeds { result.cues[events.size - 1] == result.start_of(:last_event) }

  // A second is 25 frames. The shortest film has a second for each event, and six more.
  claim if succeeds and seconds is some(length) { result.instants.size == length * 25 }
  claim fails == (seconds is some(length) and length < events.size + 6)

  weights = List.filled_by(events.size - 1, i => weight(routes, events[i].at, events[i + 1].at))
  fixed = opening_frames + weights.size * min_gap_frames + ending_frames
  spare = if seconds is some(length) { length * frames_per_second - fixed } else { weights.sum() }
  if spare < 0 {
    fail TooShort { seconds_needed: fixed.ceil_div(frames_per_second) }
  }

  lay_out(events, share_out(spare, weights))
}

// Each event has a frame that shows its exact time, and the next is at least a second later.
pub spec fn shows_each(reel: Reel, events: [Event]) -> Bool {
  reel.cues.size == events.size and every i in 0..events.size {
    reel.cues[i] < reel.instants.size
      and reel.instants[reel.cues[i]] == events[i].at
      and (i == 0 or reel.cues[i] >= reel.cues[i - 1] + 25)
  }
}

// Returns how many frames a gap would like on top of the minimum. Doubling a wait adds only a few,
// which is what squeezes long stays. Distance adds more, so that the globe has time to turn.
fn weight(routes: Routes, start: Instant, end: Instant) -> Weight {
  hours = F64(end - start) / F64(clock.hour)
  distance = max(degrees_moved(routes.her, start, end), degrees_moved(routes.card, start, end))
  frames = 1 + 3 * (1 + hours).log2() + distance / 2
  frames.round().to_int(1) else panic("a gap's length and distance are finite")
}

fn degrees_moved(route: Route, start: Instant, end: Instant) -> F64 {
  sphere.degrees_between(route.position(start), route.position(end))
}

// What's rounded off one share is carried to the next, so that no frame is lost.
fn share_out(frames: Size, weights: [Weight]) -> List<Size> {
  require weights.size > 0
  claim result.size == weights.size and result.sum() == frames

  whole = weights.sum()
  var shares = List<Size>(), carry = 0
  for i, weight in weights {
    invariant 0 <= carry < whole and shares.sum() * whole + carry == frames * weights[..i].sum()

    due = frames * weight + carry
    shares.push(due / whole)
    carry = due % whole
  }

  shares
}

fn lay_out(events: [Event], extra_frames: [Size]) -> Reel {
  require extra_frames.size == events.size - 1
  require every i in 1..events.size { events[i - 1].at <= events[i].at }

  claim result.instants.is_sorted() and shows_each(result, events)
  claim result.instants.size == result.cues[events.size - 1] + ending_frames
  claim result.instants.size
    == opening_frames + extra_frames.size * min_gap_frames + extra_frames.sum() + ending_frames

  var reel = Reel {
    instants: List.filled(opening_frames + 1, events[0].at),
    cues: [opening_frames],
  }

  for i, extra in extra_frames {
    invariant reel.instants.is_sorted() and shows_each(reel, events[..i + 1])
    invariant reel.cues[i] == reel.instants.size - 1

    reel.instants.append(even_steps(events[i].at, events[i + 1].at, min_gap_frames + extra))
    reel.cues.push(reel.instants.size - 1)
  }

  reel.instants.grow_by(ending_frames - 1, events[events.size - 1].at)
  reel
}

// Returns the instants that lead from `start` to `end` at a steady rate, not counting `start`.
fn even_steps(start: Instant, end: Instant, steps: Int) -> List<Instant> {
  require start <= end, steps > 0
  claim result.size == steps and result.is_sorted()
  claim start <= result[0] and result[steps - 1] == end

  List.filled_by(steps, step => start + (end - start) * (step + 1) / steps)
}
