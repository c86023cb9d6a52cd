// The globe as seen from far away, with north up. This is the only way from a point on the globe to
// a position in the picture, and it gives none for the far side.
import math { pi, tau }
import vectors { Vec2, Vec3, vec2, vec3 }
import ./sphere { Point }

// A position on the globe's disk, which has radius 1. As in SVG, y grows downward.
pub type Flat = Vec2<F64>

pub type View { right: Point, down: Point, center: Point }

// Looks straight down at these coordinates.
pub fn View.over(north: F64, east: F64) -> View {
  View {
    right: sphere.point(0, east + 90),
    down: sphere.point(north - 90, east),
    center: sphere.point(north, east),
  }
}

// In the result, x and y are a Flat's, and z is negative on the far side.
fn View.turn(self, point: Point) -> Vec3<F64> {
  vec3(point.dot(@right), point.dot(@down), point.dot(@center))
}

fn is_in_front(turned: Vec3<F64>) -> Bool { turned.z >= 0 }

pub fn View.locate(self, point: Point) -> Flat? {
  turned = @turn(point)
  if is_in_front(turned) { turned.xy() } else { none }
}

// Returns the parts of a line that are in front. Each is cut off exactly at the rim.
pub fn View.clip_line(self, line: [Point]) -> List<List<Flat>> {
  turned = line.map(point => @turn(point))
  var parts = List<List<Flat>>(), part = List<Flat>()
  for i, here in turned {
    if i > 0 and is_in_front(turned[i - 1]) != is_in_front(here) {
      part.push(rim_crossing(turned[i - 1], here))
      if not is_in_front(here) { parts.push(replace(edit part, [])) }
    }

    if is_in_front(here) { part.push(here.xy()) }
  }

  if part.size > 0 { parts.push(part) }
  parts
}

// One of the points is in front, and the other behind.
fn rim_crossing(a: Vec3<F64>, b: Vec3<F64>) -> Flat {
  a.mix(b, a.z / (a.z - b.z)).xy().normalize() else panic("neighbors on a line aren't opposite")
}

// The outline of an area that fits inside a hemisphere. Seen from above, it runs clockwise.
pub type Outline { points: List<Point> }

// The points can run either way round, and should be close together.
pub fn Outline.new(take points: List<Point>) -> Outline {
  var middle: Point = Vec3.zero(), area: Point = Vec3.zero()
  for i, point in points {
    middle += point
    area += point.cross(points[(i + 1) % points.size])
  }

  Outline { points: if area.dot(middle) > 0 { points.reversed() } else { points } }
}

// Returns loops that cover just the front part of the area, when filled by the even-odd rule.
//
// Wherever the outline goes behind the globe, the loop follows the rim through the same angle. That
// turns the loop inside out if the area covers the very back, so the whole rim is added to undo it.
pub fn View.clip_area(self, outline: Outline) -> List<List<Flat>> {
  turned = outline.points.map(point => @turn(point))
  first = turned.find_where(point => is_in_front(point)) else return []
  var edge = List<Flat>(), exit = 0.0, hidden_sweep = 0.0, whole_sweep = 0.0
  for step in 0..turned.size {
    from = turned[(first + step) % turned.size]
    to = turned[(first + step + 1) % turned.size]
    swept = sweep(from.xy(), to.xy())
    whole_sweep += swept
    match (is_in_front(from), is_in_front(to)) {
      (true, true) => edge.push(to.xy())
      (true, false) => {
        crossing = rim_crossing(from, to)
        exit = bearing(crossing)
        hidden_sweep = sweep(crossing, to.xy())
      }
      (false, false) => hidden_sweep += swept
      (false, true) => {
        edge.append(along_rim(exit, hidden_sweep + sweep(from.xy(), rim_crossing(from, to))))
        edge.push(to.xy())
      }
    }
  }

  // Only an outline that circles the very back appears to run counterclockwise around the center.
  if whole_sweep < -pi { [edge, along_rim(0, tau)] } else { [edge] }
}

// In radians, clockwise from the right.
fn bearing(flat: Flat) -> F64 { flat.y.atan2(flat.x) }

// Returns the smaller angle from one bearing to the other.
fn sweep(from: Flat, to: Flat) -> F64 { (bearing(to) - bearing(from) + pi).floor_mod(tau) - pi }

fn along_rim(start: F64, angle: F64) -> List<Flat> {
  steps = (angle.abs().to_degrees() / sphere.step_degrees + 1).floor().to_int()
    else panic("a sweep is finite")
  List.filled_by(steps + 1, step => {
    direction = start + angle * F64(step) / F64(steps)
    vec2(direction.cos(), direction.sin())
  })
}
