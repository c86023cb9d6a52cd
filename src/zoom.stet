// Decides how the magnification changes over time, given how close each frame may be.
import ./pacing { frames_per_second }

// The greatest magnification that a film may have.
pub type Limit = Int where 1 <= it <= 30

pub const default_limit = 20

// A magnification's natural logarithm, in thousandths, so 0 is the whole globe. Whole numbers let a
// level that's held stay exactly the same.
pub type Level = Int where 0 <= it <= max_level

// This is the level of the greatest Limit, since ln 30 is 3.4012 and a limit's level is rounded up.
pub const max_level = 3402

// Rounds down, but the limit itself gets a level that reaches it.
pub fn level_of(magnification: F64, limit: Limit) -> Level {
  exact = 1000 * min(magnification, F64(limit)).ln()
  (if magnification < F64(limit) { exact.floor() } else { exact.ceil() }).to_int_clamped(
    0,
    max_level,
  )
}

pub fn magnification_of(level: Level, limit: Limit) -> F64 {
  min((F64(level) / 1000).exp(), F64(limit))
}

// This changes the magnification by 9.6%.
const max_step = 92

// Once it has closed in, it doesn't pull back for this long.
const hold_frames = 3 * frames_per_second

pub spec fn is_smooth(levels: [Level]) -> Bool {
  every frame in 1..levels.size { -92 <= levels[frame] - levels[frame - 1] <= 92 }
}

// Before frame `end`, it never pulls back within this many frames of closing in.
pub spec fn holds_for(levels: [Level], frames: Int, end: Int) -> Bool {
  every back in 1..min(end, levels.size) {
    every closer in 1..back {
      if levels[closer] > levels[closer - 1] and levels[back] < levels[back - 1] {
        back - closer > frames
      }
    }
  }
}

// Returns the closest levels that glide under these ceilings. From frame `end` on, they may pull
// back at any time.
pub fn glide(ceilings: [Level], end: Int, hold: Size = hold_frames) -> List<Level> {
  claim result.size == ceilings.size
  claim every frame, level in result { level <= ceilings[frame] }
  claim is_smooth(result) and holds_for(result, hold, end)

  room = pull_back_in_time(ceilings)
  var levels = List<Level>()
  for frame, ceiling in room {
    // While a hold lasts, there's room for the latest level.
    invariant every closer in 1..frame {
      if levels[closer] > levels[closer - 1] {
        every later in frame..room.size {
          if later <= closer + hold and later < end { levels[frame - 1] <= room[later] }
        }
      }
    }

    last = levels.last() else ceiling
    if ceiling <= last {
      levels.push(ceiling)
    } else {
      ahead = room[frame..min(frame + hold + 1, end).clamp(frame + 1, room.size)]
      levels.push((ahead.min() else panic("it has this frame")).clamp(last, last + max_step))
    }
  }

  levels
}

fn pull_back_in_time(ceilings: [Level]) -> List<Level> {
  claim result.size == ceilings.size
  claim every frame, level in result { level <= ceilings[frame] }
  claim every frame in 1..result.size { result[frame - 1] <= result[frame] + max_step }

  var room = copy ceilings
  for frame in reverse 1..room.size {
    room[frame - 1] = min(room[frame - 1], room[frame] + max_step)
  }

  room
}

// Each level is averaged with this many on either side, to take the jolt out of starts and stops.
const easing_frames = 10

// Returns levels that glide with gentle starts and stops, except where that would be too slow to
// reach a frame's floor.
pub fn plan(floors: [Level], ceilings: [Level], end: Int) -> List<Level> {
  gentle = eased(ceilings, end)
  var wanted = copy gentle
  for frame, floor in floors {
    if gentle[frame] < floor { make_room(edit wanted, frame, floor) }
  }

  glide(List.filled_by(wanted.size, frame => min(wanted[frame], ceilings[frame])), end)
}

// Averaging spreads each change both ways, so it starts with lower ceilings and a longer hold.
fn eased(ceilings: [Level], end: Int) -> List<Level> {
  lowered = List.filled_by(ceilings.size, frame => {
    around(ceilings, frame).min() else panic("it has this frame")
  })

  levels = glide(lowered, end + easing_frames, hold_frames + 2 * easing_frames)
  List.filled_by(levels.size, frame => {
    var sum = 0
    for i, level in around(levels, frame) {
      sum += level * (easing_frames + 1 - (i - easing_frames).abs())
    }

    sum / (easing_frames + 1).pow(2)
  })
}

// The first and last stand in for those beyond the ends.
fn around(levels: [Level], frame: Int) -> List<Level> {
  List.filled_by(2 * easing_frames + 1, i => {
    levels[(frame + i - easing_frames).clamp(0, levels.size - 1)]
  })
}

// Asks for this level at this frame, with time to hold it on either side, and to get there and
// back.
fn make_room(edit wanted: List<Level>, frame: Int, level: Level) {
  reach = hold_frames + level / max_step
  for near in max(frame - reach, 0)..min(frame + reach + 1, wanted.size) {
    wanted[near] = max(wanted[near], level - max_step * max((near - frame).abs() - hold_frames, 0))
  }
}
