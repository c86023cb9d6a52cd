// Points on a globe of radius 1, and the shortest arcs between them.
import vectors { Vec3, vec3 }

// The z axis runs through the North Pole, and the x axis through Greenwich's meridian.
pub type Point = Vec3<F64>

// Takes degrees north and degrees east.
pub fn point(north: F64, east: F64) -> Point {
  latitude = north.to_radians()
  longitude = east.to_radians()
  vec3(latitude.cos() * longitude.cos(), latitude.cos() * longitude.sin(), latitude.sin())
}

pub fn degrees_north(point: Point) -> F64 { point.z.atan2(point.x.hypot(point.y)).to_degrees() }

pub fn degrees_east(point: Point) -> F64 { point.y.atan2(point.x).to_degrees() }

// Unlike an arc cosine, this stays accurate for points that are very close or nearly opposite.
pub fn degrees_between(a: Point, b: Point) -> F64 {
  a.cross(b).length().atan2(a.dot(b)).to_degrees()
}

// Returns the direction of the center of the smallest circle round the points, if they fit in a
// hemisphere. For a circle of radius r, it ends at most tan r / √steps radians out.
pub fn middle_of(points: [Point], steps: Int) -> Point {
  home_in(points[0], steps, guess => farthest_from(guess, points))
}

// Each step leans a little more toward the point that fits the latest guess worst, as Bădoiu and
// Clarkson's method does. The guesses and the result are directions, and grow longer each time.
pub fn home_in(start: Point, steps: Int, worst_fit: fn(Point) -> Point) -> Point {
  var sum = start
  for _ in 0..steps { sum += worst_fit(sum) }
  sum
}

pub fn farthest_from(direction: Point, points: [Point]) -> Point {
  points.min_by(point => point.dot(direction)) else panic("there's a point")
}

pub type Arc { start: Point, heading: Vec3<F64>, pub readonly degrees: F64 }

// This is well above rounding error, and well below the gap between two different places.
const negligible = 1e-12

// Between opposite points every way is as short, so the arc goes over the North Pole.
pub fn shortest_arc(start: Point, end: Point) -> Arc {
  heading = heading_toward(start, end) else heading_toward(start, point(90, 0)) else point(0, 0)
  Arc { start, heading, degrees: degrees_between(start, end) }
}

// Returns none if the points are the same or opposite.
fn heading_toward(start: Point, end: Point) -> Vec3<F64>? {
  axis = start.cross(end)
  if axis.length() < negligible { none } else { axis.cross(start).normalize() }
}

// Returns the point that is this many degrees along the arc.
pub fn Arc.after(self, degrees: F64) -> Point {
  angle = degrees.to_radians()
  @start.scale(angle.cos()) + @heading.scale(angle.sin())
}

// Straight lines between points this far apart look like a curve.
pub const step_degrees = 3.0

// Returns points along the arc, from its start until `degrees` along it.
pub fn Arc.points_until(self, degrees: F64) -> List<Point> {
  steps = (degrees / step_degrees).ceil().to_int() else panic("an arc's length is finite")
  List.filled_by(steps, step => @after(F64(step) * step_degrees)) + [@after(degrees)]
}
