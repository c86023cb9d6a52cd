type Frames = Int where 1 <= it <= 130

data Stretch { level: Level, frames: Frames }

type Stretches = List<Stretch> where it.size <= 12

fn spread(stretches: [Stretch]) -> List<Level> {
  stretches.flat_map(stretch => List.filled(stretch.frames, stretch.level))
}

fn steps(pairs: [(Int, Int)]) -> List<Level> {
  spread(pairs.map(((level, frames)) => Stretch { level, frames }))
}

test "levels run from the whole globe to just the limit" (limit: Limit) {
  expect magnification_of(level_of(each(0.0, 0.5, 1.0), limit), limit) == 1
  expect magnification_of(level_of(each(F64(limit), F64.infinity()), limit), limit) == F64(limit)
  expect 0.998 < magnification_of(level_of(7.5, limit), limit) / min(7.5, F64(limit)) <= 1
}

test "the greatest level is the first that reaches 30 times" {
  expect magnification_of(max_level - 1, 30) < magnification_of(max_level, 30) == 30
}

test "no step changes the magnification by more than a tenth" (level: Level, limit: Limit) {
  before = magnification_of(max(level - max_step, 0), limit)
  expect 1 <= magnification_of(level, limit) / before < 1.1
}

test "the map closes in only as far as it can stay for three seconds" {
  expect glide(steps([(0, 1), (50, 75), (0, 1)]), 77).max() == 0
  expect glide(steps([(0, 1), (50, 76), (0, 1)]), 78).max() == 50
  expect glide(steps([(0, 1), (50, 30), (90, 30), (50, 30), (0, 1)]), 92).max() == 50
}

test "in the closing view the map may pull back at once" {
  expect glide(steps([(0, 1), (50, 2), (0, 1)]), 3) == [0, 50, 50, 0]
}

test "a plan reaches any floors that can be reached" (stretches: Stretches, every_nth: Frames) {
  ceilings = spread(stretches)
  best = glide(ceilings, ceilings.size)
  floors =
    List.filled_by(best.size, frame => Level(if frame % every_nth == 0 { best[frame] } else { 0 }))
  for frame, level in plan(floors, ceilings, ceilings.size) {
    expect floors[frame] <= level <= best[frame]
  }
}

test "a plan with no floors never changes speed with a jolt" (stretches: Stretches) {
  ceilings = spread(stretches)
  levels = plan(List.filled(ceilings.size, 0), ceilings, ceilings.size)
  for frame in 2..levels.size {
    expect (levels[frame] - 2 * levels[frame - 1] + levels[frame - 2]).abs() <= 20
  }
}
