// The globe as seen from far away, with north up. This is the only way from a point on the globe to
// a position in the picture, and it gives none for the far side.
import math { pi, tau }
import vectors { Vec2, Vec3, vec2, vec3 }
import ./sphere { Point }

// A position on the globe's disk, which has radius 1. As in SVG, y grows downward.
pub type Flat = Vec2<F64>

pub type View { right: Point, down: Point, center: Point }

// The near side is the half of the globe that's within a quarter turn of the center.
pub spec fn View.faces(self, point: Point) -> Bool { point.dot(@center) >= 0 }

// The point is on the near side, and this is its position.
pub spec fn View.shows(self, point: Point, flat: Flat) -> Bool {
  @faces(point) and identical(flat, vec2(point.dot(@right), point.dot(@down)))
}

// Looks straight down at these coordinates.
pub fn View.over(north: F64, east: F64) -> View {
  claim every point: Point {
    result.faces(point) == (point.dot(sphere.point(north, east)) >= 0)
  }

  View {
    right: sphere.point(0, east + 90),
    down: sphere.point(north - 90, east),
    center: sphere.point(north, east),
  }
}

// In the result, x and y are a Flat's, and z is negative on the far side.
fn View.turn(self, point: Point) -> Vec3<F64> {
  vec3(point.dot(@right), point.dot(@down), point.dot(@center))
}

fn is_in_front(turned: Vec3<F64>) -> Bool { turned.z >= 0 }

pub fn View.locate(self, point: Point) -> Flat? {
  claim if result is some(flat) { @shows(point, flat) } else { not @faces(point) }

  turned = @turn(point)
  if is_in_front(turned) { turned.xy() } else { none }
}

// This stroke is the visible part of the step from one point to the next. A step that's wholly on
// the far side has none.
spec fn View.shows_step(self, from: Point, to: Point, start: Flat, end: Flat) -> Bool {
  (@shows(from, start) or @is_cut_at(from, to, start) and not @faces(from))
    and (@shows(to, end) or @is_cut_at(from, to, end) and not @faces(to))
}

spec fn View.is_cut_at(self, from: Point, to: Point, flat: Flat) -> Bool {
  @faces(from) != @faces(to) and identical(flat, rim_crossing(@turn(from), @turn(to)))
}

// Each stroke belongs to a step of the line, so none joins up two parts across a hidden stretch.
spec fn View.draws_only_front(self, line: [Point], part: [Flat]) -> Bool {
  every k in 1..part.size {
    any i in 1..line.size { @shows_step(line[i - 1], line[i], part[k - 1], part[k]) }
  }
}

// Returns the parts of a line that are in front. Each is cut off exactly at the rim.
pub fn View.clip_line(self, line: [Point]) -> List<List<Flat>> {
  claim every part in result { @draws_only_front(line, part) }
  claim every point in line {
    if @faces(point) {
      any part in result {
        any flat in part { @shows(point, flat) }
      }
    }
  }

  turned = line.map(point => @turn(point))
  var parts = List<List<Flat>>(), part = List<Flat>()
  for i, here in turned {
    invariant @draws_only_front(line, part)
      and every done in parts { @draws_only_front(line, done) }
    invariant if i > 0 and @faces(line[i - 1]) {
      part.size > 0 and @shows(line[i - 1], part[part.size - 1])
    } else {
      part.size == 0
    }

    invariant every point in line[..i] {
      if @faces(point) {
        (any flat in part { @shows(point, flat) }) or any done in parts {
          any flat in done { @shows(point, flat) }
        }
      }
    }

    if i > 0 and is_in_front(turned[i - 1]) != is_in_front(here) {
      part.push(rim_crossing(turned[i - 1], here))
      if not is_in_front(here) { parts.push(replace(edit part, [])) }
    }

    if is_in_front(here) { part.push(here.xy()) }
  }

  if part.size > 0 { parts.push(part) }
  parts
}

// One of the points is in front, and the other behind.
fn rim_crossing(a: Vec3<F64>, b: Vec3<F64>) -> Flat {
  // It's on the rim, unless the points are off the globe or all but opposite.
  spec cut = a.mix(b, a.z / (a.z - b.z)).xy()
  claim if cut.x.abs() <= 2 and cut.y.abs() <= 2 and cut.length() >= 1e-6 {
    (result.length_squared() - 1).abs() < 1e-9
  }

  a.mix(b, a.z / (a.z - b.z)).xy().normalize() else panic("neighbors on a line aren't opposite")
}

// The outline of an area that fits inside a hemisphere. Seen from above, it runs clockwise.
pub type Outline { points: List<Point> }

// The points can run either way round, and should be close together.
pub fn Outline.new(take points: List<Point>) -> Outline {
  var middle: Point = Vec3.zero(), area: Point = Vec3.zero()
  for i, point in points {
    middle += point
    area += point.cross(points[(i + 1) % points.size])
  }

  Outline { points: if area.dot(middle) > 0 { points.reversed() } else { points } }
}

spec fn is_on_rim(flat: Flat) -> Bool {
  any direction: F64 { identical(flat, vec2(direction.cos(), direction.sin())) }
}

spec fn View.has_no_far_corner(self, outline: Outline, corners: [Flat]) -> Bool {
  every flat in corners {
    is_on_rim(flat) or any point in outline.points { @shows(point, flat) }
  }
}

// Returns loops that cover just the front part of the area, when filled by the even-odd rule. Each
// ends where it starts, so that it can be stroked too.
//
// Wherever the outline goes behind the globe, the loop follows the rim through the same angle. That
// turns the loop inside out if the area covers the very back, so the whole rim is added to undo it.
pub fn View.clip_area(self, outline: Outline) -> List<List<Flat>> {
  claim every corners in result { @has_no_far_corner(outline, corners) }
  claim result.is_empty() == every point in outline.points { not @faces(point) }

  turned = outline.points.map(point => @turn(point))
  first = turned.find_where(point => is_in_front(point)) else return []
  var edge: List<Flat> = [turned[first].xy()]
  var exit = 0.0, hidden_sweep = 0.0, whole_sweep = 0.0
  for step in 0..turned.size {
    from = turned[(first + step) % turned.size]
    to = turned[(first + step + 1) % turned.size]
    swept = sweep(from.xy(), to.xy())
    whole_sweep += swept
    match (is_in_front(from), is_in_front(to)) {
      (true, true) => edge.push(to.xy())
      (true, false) => {
        crossing = rim_crossing(from, to)
        exit = bearing(crossing)
        hidden_sweep = sweep(crossing, to.xy())
      }
      (false, false) => hidden_sweep += swept
      (false, true) => {
        edge.append(along_rim(exit, hidden_sweep + sweep(from.xy(), rim_crossing(from, to))))
        edge.push(to.xy())
      }
    }
  }

  // Only an outline that circles the very back appears to run counterclockwise around the center.
  if whole_sweep < -pi { [edge, along_rim(0, tau)] } else { [edge] }
}

// In radians, clockwise from the right.
fn bearing(flat: Flat) -> F64 { flat.y.atan2(flat.x) }

// Returns the smaller angle from one bearing to the other.
fn sweep(from: Flat, to: Flat) -> F64 { (bearing(to) - bearing(from) + pi).floor_mod(tau) - pi }

fn along_rim(start: F64, angle: F64) -> List<Flat> {
  claim every flat in result { is_on_rim(flat) }

  steps = (angle.abs().to_degrees() / sphere.step_degrees + 1).floor().to_int()
    else panic("a sweep is finite")
  List.filled_by(steps + 1, step => {
    direction = start + angle * F64(step) / F64(steps)
    vec2(direction.cos(), direction.sin())
  })
}
