import ./samples { Spot }

fn is_close(a: Point, b: Point) -> Bool { (a - b).length() < 1e-7 }

// The navigator's formula, which shares nothing with the code.
fn haversine_degrees(a: Spot, b: Spot) -> F64 {
  haversine = (F64(a.north - b.north) / 2).to_radians().sin().powi(2)
    + F64(a.north).to_radians().cos() * F64(b.north).to_radians().cos()
      * (F64(a.east - b.east) / 2).to_radians().sin().powi(2)
  2 * min(haversine, 1.0).sqrt().asin().to_degrees()
}

test "an arc joins its ends, stays on the globe and is as short as can be" (a: Spot, b: Spot) {
  arc = shortest_arc(a.point(), b.point())
  points = arc.points_until(arc.degrees)
  expect is_close(points[0], a.point()) and is_close(points[points.size - 1], b.point())
  expect points.all(each => (each.length() - 1).abs() < 1e-9)

  var walked = 0.0
  for i in 1..points.size { walked += degrees_between(points[i - 1], points[i]) }
  expect (walked - haversine_degrees(a, b)).abs() < 1e-5
}

test "an arc crosses the date line when that's shorter" {
  arc = shortest_arc(point(0, 170), point(0, -170))
  expect is_close(arc.after(10), point(0, 180))
}

test "opposite points are joined over the North Pole, and the poles along Greenwich's meridian" {
  expect is_close(shortest_arc(point(40.4, -3.7), point(-40.4, 176.3)).after(49.6), point(90, 0))
  expect is_close(shortest_arc(point(each(90.0, -90.0), 0), point(0, 0)).after(90), point(0, 0))
  expect is_close(shortest_arc(point(90, 0), point(-90, 0)).after(90), point(0, 0))
}

test "an arc ends in the right place when its ends are barely apart, or barely not opposite" {
  end = each(point(10, 20.000001), point(-10, -160.000001))
  arc = shortest_arc(point(10, 20), end)
  expect (arc.after(arc.degrees) - end).length() < 1e-12
}

test "a point gives back its coordinates" {
  expect (degrees_north(point(-33.5, -71.5)) + 33.5).abs() < 1e-9
  expect (degrees_east(point(-33.5, -71.5)) + 71.5).abs() < 1e-9
}
