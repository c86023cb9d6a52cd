// Cuts flat lines and areas at the rim of the round map.
import math { pi, tau }
import vectors { Vec2, vec2 }
import ./sphere

// A position on the map's disk, which has radius 1. As in SVG, y grows downward.
pub type Flat = Vec2<F64>

pub fn is_inside(flat: Flat) -> Bool { flat.length_squared() <= 1 }

pub spec fn is_on_rim(flat: Flat) -> Bool {
  any direction: F64 { identical(flat, vec2(direction.cos(), direction.sin())) }
}

spec fn includes(points: [Flat], flat: Flat) -> Bool {
  any point in points { identical(point, flat) }
}

// It's one of these points that's inside the rim, or else it's on the rim.
pub spec fn is_kept_from(points: [Flat], flat: Flat) -> Bool {
  is_on_rim(flat) or is_inside(flat) and includes(points, flat)
}

// In radians, clockwise from the right.
pub fn bearing(flat: Flat) -> F64 { flat.y.atan2(flat.x) }

// Returns the smaller angle from one bearing to the other.
pub fn sweep(from: Flat, to: Flat) -> F64 { (bearing(to) - bearing(from) + pi).floor_mod(tau) - pi }

fn at_bearing(direction: F64) -> Flat {
  claim is_on_rim(result)

  vec2(direction.cos(), direction.sin())
}

pub fn along_rim(start: F64, angle: F64) -> List<Flat> {
  claim every flat in result { is_on_rim(flat) }

  steps = (angle.abs().to_degrees() / sphere.step_degrees + 1).floor().to_int()
    else panic("a sweep is finite")
  List.filled_by(steps + 1, step => at_bearing(start + angle * F64(step) / F64(steps)))
}

// Returns the ends of the part of a step that's inside. There may be one though both of the step's
// own ends are outside.
fn crop_step(from: Flat, to: Flat) -> (Flat, Flat)? {
  claim if result is some((start, end)) {
    (if is_inside(from) { identical(start, from) } else { is_on_rim(start) })
      and if is_inside(to) { identical(end, to) } else { is_on_rim(end) }
  } else {
    not is_inside(from) and not is_inside(to)
  }

  if is_inside(from) and is_inside(to) { return (from, to) }
  step = to - from

  // These are shares of the step: where it's nearest to the center, and from there to the rim.
  nearest = -from.dot(step) / step.length_squared()
  reach = (max(1 - from.mix(to, nearest).length_squared(), 0.0) / step.length_squared()).sqrt()
  if not is_inside(from) and not is_inside(to) and not (0 < nearest < 1 and reach > 0) {
    return none
  }

  (
    if is_inside(from) { from } else { at_bearing(bearing(from.mix(to, nearest - reach))) },
    if is_inside(to) { to } else { at_bearing(bearing(from.mix(to, nearest + reach))) },
  )
}

// Returns the parts of a line that are inside.
pub fn crop_line(line: [Flat]) -> List<List<Flat>> {
  claim every part in result {
    every flat in part { is_kept_from(line, flat) }
  }

  claim every flat in line {
    if is_inside(flat) {
      any part in result { includes(part, flat) }
    }
  }

  var parts = List<List<Flat>>(), part = List<Flat>()
  for i, here in line {
    invariant every flat in line[..i] {
      if is_inside(flat) {
        includes(part, flat) or any done in parts { includes(done, flat) }
      }
    }

    if i == 0 {
      if is_inside(here) { part.push(here) }
    } else if crop_step(line[i - 1], here) is some((start, end)) {
      if part.is_empty() { part.push(start) }
      part.push(end)
      if not is_inside(here) { parts.push(replace(edit part, [])) }
    }
  }

  if part.size > 0 { parts.push(part) }
  parts
}

// Takes a loop that ends where it starts, and returns one that fills the same part of the disk, or
// none. Wherever the loop goes outside, the new one follows the rim through the same angle.
pub fn crop_loop(corners: [Flat]) -> List<Flat>? {
  claim if result is some(edge) {
    every flat in edge { is_kept_from(corners, flat) }
  }

  var edge = List<Flat>(), hidden_sweep = 0.0, first_sweep = 0.0
  for i in 1..corners.size {
    invariant every flat in edge { is_kept_from(corners, flat) }

    (from, to) = (corners[i - 1], corners[i])
    (start, end) = crop_step(from, to) else {
      hidden_sweep += sweep(from, to)
      continue
    }

    if edge.is_empty() {
      first_sweep = hidden_sweep + sweep(from, start)
      edge.push(start)
    } else if not is_inside(from) {
      edge.append(along_rim(bearing(edge[edge.size - 1]), hidden_sweep + sweep(from, start))[1..])
    }

    edge.push(end)
    hidden_sweep = if is_inside(to) { 0 } else { sweep(end, to) }
  }

  // A loop that stays outside fills the map if it goes round an odd number of times.
  is_odd = (hidden_sweep / tau).round().floor_mod(2) == 1
  exit = edge.last() else return if is_odd { along_rim(0, tau) } else { none }
  if is_inside(corners[0]) { return edge }
  edge + along_rim(bearing(exit), hidden_sweep + first_sweep)[1..]
}
