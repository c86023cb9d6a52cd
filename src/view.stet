// The globe as seen from far away, with north up, and perhaps magnified. This is the only way from
// a point on the globe to a position in the picture, and it gives none for what's out of view.
import math { pi, tau }
import vectors { Vec3, vec2, vec3 }
import ./rim { Flat, along_rim, bearing, is_inside, is_on_rim, sweep }
import ./sphere { Point }

pub type View { right: Point, down: Point, center: Point, pub readonly magnification: F64 }

pub fn View.is_close_up(self) -> Bool { @magnification > 1 }

// The near side is the half of the globe that's within a quarter turn of the center.
pub spec fn View.faces(self, point: Point) -> Bool { point.dot(@center) >= 0 }

// On the whole globe that's all of the near side, and in a close-up it's what's inside the rim.
pub spec fn View.has_in_view(self, point: Point) -> Bool {
  @faces(point)
    and if @is_close_up() {
      is_inside(vec2(point.dot(@right), point.dot(@down)).scale(@magnification))
    }
}

// The point is on the near side, and this is its position before it's magnified.
pub spec fn View.shows(self, point: Point, flat: Flat) -> Bool {
  @faces(point) and identical(flat, vec2(point.dot(@right), point.dot(@down)))
}

// Looks straight down at these coordinates.
pub fn View.over(north: F64, east: F64, magnification: F64 = 1) -> View {
  claim every point: Point {
    result.faces(point) == (point.dot(sphere.point(north, east)) >= 0)
  }

  View {
    right: sphere.point(0, east + 90),
    down: sphere.point(north - 90, east),
    center: sphere.point(north, east),
    magnification,
  }
}

// In the result, x and y are a Flat's on the whole globe, and z is negative on the far side.
fn View.turn(self, point: Point) -> Vec3<F64> {
  vec3(point.dot(@right), point.dot(@down), point.dot(@center))
}

fn is_in_front(turned: Vec3<F64>) -> Bool { turned.z >= 0 }

pub fn View.locate(self, point: Point) -> Flat? {
  claim (result is not none) == @has_in_view(point)
  claim if result is some(flat) {
    if @is_close_up() { @magnifies(point, flat) and is_inside(flat) } else { @shows(point, flat) }
  }

  turned = @turn(point)
  if not is_in_front(turned) { return none }
  if not @is_close_up() { return turned.xy() }
  flat = turned.xy().scale(@magnification)
  if is_inside(flat) { flat } else { none }
}

spec fn View.magnifies(self, point: Point, flat: Flat) -> Bool {
  identical(flat, vec2(point.dot(@right), point.dot(@down)).scale(@magnification))
}

fn View.magnified(self, flats: [Flat]) -> List<Flat> {
  flats.map(flat => flat.scale(@magnification))
}

spec fn stops_at_rim(lines: [List<Flat>]) -> Bool {
  every line in lines {
    every flat in line { is_inside(flat) or is_on_rim(flat) }
  }
}

// Returns the parts of a line that are in view. The far side is cut away before anything is
// magnified, so none of it can get into a close-up.
pub fn View.clip_line(self, line: [Point]) -> List<List<Flat>> {
  claim if @is_close_up() { stops_at_rim(result) } else { identical(result, @front_of_line(line)) }

  front = @front_of_line(line)
  if @is_close_up() { front.flat_map(part => rim.crop_line(@magnified(part))) } else { front }
}

// Returns loops that cover just the part of the area that's in view, when filled by the even-odd
// rule. Each ends where it starts, so that it can be stroked too.
pub fn View.clip_area(self, outline: Outline) -> List<List<Flat>> {
  claim if @is_close_up() {
    stops_at_rim(result)
  } else {
    identical(result, @front_of_area(outline))
  }

  front = @front_of_area(outline)
  if @is_close_up() {
    front.filter_map(corners => rim.crop_loop(@magnified(corners)))
  } else {
    front
  }
}

// This stroke is the visible part of the step from one point to the next. A step that's wholly on
// the far side has none.
spec fn View.shows_step(self, from: Point, to: Point, start: Flat, end: Flat) -> Bool {
  (@shows(from, start) or @is_cut_at(from, to, start) and not @faces(from))
    and (@shows(to, end) or @is_cut_at(from, to, end) and not @faces(to))
}

spec fn View.is_cut_at(self, from: Point, to: Point, flat: Flat) -> Bool {
  @faces(from) != @faces(to) and identical(flat, rim_crossing(@turn(from), @turn(to)))
}

// Each stroke belongs to a step of the line, so none joins up two parts across a hidden stretch.
spec fn View.draws_only_front(self, line: [Point], part: [Flat]) -> Bool {
  every k in 1..part.size {
    any i in 1..line.size { @shows_step(line[i - 1], line[i], part[k - 1], part[k]) }
  }
}

// Returns the parts of a line that are in front. Each is cut off exactly at the whole globe's rim.
fn View.front_of_line(self, line: [Point]) -> List<List<Flat>> {
  claim every part in result { @draws_only_front(line, part) }
  claim every point in line {
    if @faces(point) {
      any part in result {
        any flat in part { @shows(point, flat) }
      }
    }
  }

  turned = line.map(point => @turn(point))
  var parts = List<List<Flat>>(), part = List<Flat>()
  for i, here in turned {
    invariant @draws_only_front(line, part)
      and every done in parts { @draws_only_front(line, done) }
    invariant if i > 0 and @faces(line[i - 1]) {
      part.size > 0 and @shows(line[i - 1], part[part.size - 1])
    } else {
      part.size == 0
    }

    invariant every point in line[..i] {
      if @faces(point) {
        (any flat in part { @shows(point, flat) }) or any done in parts {
          any flat in done { @shows(point, flat) }
        }
      }
    }

    if i > 0 and is_in_front(turned[i - 1]) != is_in_front(here) {
      part.push(rim_crossing(turned[i - 1], here))
      if not is_in_front(here) { parts.push(replace(edit part, [])) }
    }

    if is_in_front(here) { part.push(here.xy()) }
  }

  if part.size > 0 { parts.push(part) }
  parts
}

// One of the points is in front, and the other behind.
fn rim_crossing(a: Vec3<F64>, b: Vec3<F64>) -> Flat {
  // It's on the rim, unless the points are off the globe or all but opposite.
  spec cut = a.mix(b, a.z / (a.z - b.z)).xy()
  claim if cut.x.abs() <= 2 and cut.y.abs() <= 2 and cut.length() >= 1e-6 {
    (result.length_squared() - 1).abs() < 1e-9
  }

  a.mix(b, a.z / (a.z - b.z)).xy().normalize() else panic("neighbors on a line aren't opposite")
}

// The outline of an area that fits inside a hemisphere. Seen from above, it runs clockwise.
pub type Outline { points: List<Point> }

// The points can run either way round, and should be close together.
pub fn Outline.new(take points: List<Point>) -> Outline {
  var middle: Point = Vec3.zero(), area: Point = Vec3.zero()
  for i, point in points {
    middle += point
    area += point.cross(points[(i + 1) % points.size])
  }

  Outline { points: if area.dot(middle) > 0 { points.reversed() } else { points } }
}

spec fn View.has_no_far_corner(self, outline: Outline, corners: [Flat]) -> Bool {
  every flat in corners {
    is_on_rim(flat) or any point in outline.points { @shows(point, flat) }
  }
}

// Returns loops that cover just the front part of the area, on the whole globe.
//
// Wherever the outline goes behind the globe, the loop follows the rim through the same angle. That
// turns the loop inside out if the area covers the very back, so the whole rim is added to undo it.
fn View.front_of_area(self, outline: Outline) -> List<List<Flat>> {
  claim every corners in result { @has_no_far_corner(outline, corners) }
  claim result.is_empty() == every point in outline.points { not @faces(point) }

  turned = outline.points.map(point => @turn(point))
  first = turned.find_where(point => is_in_front(point)) else return []
  var edge: List<Flat> = [turned[first].xy()]
  var exit = 0.0, hidden_sweep = 0.0, whole_sweep = 0.0
  for step in 0..turned.size {
    from = turned[(first + step) % turned.size]
    to = turned[(first + step + 1) % turned.size]
    swept = sweep(from.xy(), to.xy())
    whole_sweep += swept
    match (is_in_front(from), is_in_front(to)) {
      (true, true) => edge.push(to.xy())
      (true, false) => {
        crossing = rim_crossing(from, to)
        exit = bearing(crossing)
        hidden_sweep = sweep(crossing, to.xy())
      }
      (false, false) => hidden_sweep += swept
      (false, true) => {
        edge.append(along_rim(exit, hidden_sweep + sweep(from.xy(), rim_crossing(from, to))))
        edge.push(to.xy())
      }
    }
  }

  // Only an outline that circles the very back appears to run counterclockwise around the center.
  if whole_sweep < -pi { [edge, along_rim(0, tau)] } else { [edge] }
}
