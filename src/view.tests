import ./samples { Spot, is_filled }

fn view_over(spot: Spot) -> View { View.over(F64(spot.north), F64(spot.east)) }

// Returns the point on the near side that is under this position.
fn View.point_under(self, flat: Flat) -> Point {
  height = max(1 - flat.length_squared(), 0.0).sqrt()
  @right.scale(flat.x) + @down.scale(flat.y) + @center.scale(height)
}

test "north is up and east is to the right" {
  view = View.over(20, 100)
  expect view.locate(sphere.point(50, 100)) is some(flat) and (flat - vec2(0, -0.5)).length() < 1e-9
  expect view.locate(sphere.point(0, 130)) is some(flat) and (flat.x - 0.5).abs() < 1e-9
}

test "a point is shown only if it's within a quarter turn of the center" (over: Spot, spot: Spot) {
  distance = sphere.degrees_between(over.point(), spot.point())
  if (distance - 90).abs() > 1e-6 {
    expect (view_over(over).locate(spot.point()) is not none) == (distance < 90)
  }
}

test "all of an arc's front is drawn, and none of its back" (over: Spot, a: Spot, b: Spot) {
  view = view_over(over)
  arc = sphere.shortest_arc(a.point(), b.point())
  line = arc.points_until(arc.degrees)
  drawn = view.clip_line(line).flat_map(part => part.map(flat => view.point_under(flat)))
  for point in drawn {
    by_way_of_it =
      sphere.degrees_between(a.point(), point) + sphere.degrees_between(point, b.point())
    expect by_way_of_it < arc.degrees + 1e-4
  }

  for point in line.filter(point => sphere.degrees_between(point, over.point()) < 89.9) {
    expect drawn.any(shown => sphere.degrees_between(shown, point) < 1e-4)
  }
}

test "a line that goes behind and comes back is cut at the rim, in two parts" {
  parts = View.over(0, 0).clip_line([60.0, 120, 240, 300].map(east => sphere.point(0, east)))
  expect parts.map(part => part.map(flat => flat.x.round_to(3))) == [[0.866, 1], [-1, -0.866]]
}

test "an island's coast ends where it began" {
  island = Outline([sphere.point(2, 0), sphere.point(0, 1), sphere.point(0, -1)])
  expect View.over(0, 0).clip_area(island) is [coast] and coast.first() == coast.last()
}

type Petals = Int where 0 <= it <= 5

// A flower's edge is this many degrees from its middle. It's large enough to cover the very back
// while several petals reach round to the front.
fn flower_radius(petals: Petals, angle: F64) -> F64 { 55 + 30 * (F64(petals) * angle).cos() }

test "an area fills just its own part of the front, and has a line all round it" (
  over: Spot,
  middle: Spot,
  petals: Petals,
  is_reversed: Bool,
) {
  above = view_over(middle)
  points = List.filled_by(360, degrees => {
    angle = F64(degrees).to_radians()
    radius = flower_radius(petals, angle).to_radians().sin()
    above.point_under(vec2(angle.cos(), angle.sin()).scale(radius))
  })

  // A second view has the flower mostly behind it.
  view =
    each(view_over(over), View.over(F64(-middle.north), F64(middle.east + 180 + over.east / 4)))
  loops = view.clip_area(Outline(if is_reversed { points.reversed() } else { points }))
  expect loops.all(corners => (corners[0] - corners[corners.size - 1]).length() < 1e-9)
  for ring in [0.1, 0.4, 0.7, 0.9, 0.99] {
    for flat in along_rim(0.01, tau).chunks(8).map(part => part[0].scale(ring)) {
      point = view.point_under(flat)
      margin = flower_radius(petals, bearing(above.turn(point).xy()))
        - sphere.degrees_between(point, middle.point())
      if margin.abs() > 1 { expect is_filled(loops, flat) == (margin > 0) }
    }
  }
}

test "a close-up magnifies about its center, and has nothing beyond its rim or right behind it" {
  view = View.over(40, -4, 20)
  expect view.locate(sphere.point(42, -4)) is some(flat)
    and (flat - vec2(0, -0.698)).length() < 1e-3
  expect view.locate(each(sphere.point(43, -4), sphere.point(-40, 176))) is none

  behind = [sphere.point(-39, 176), sphere.point(-41, 175), sphere.point(-41, 177)]
  expect view.clip_line(behind).is_empty() and view.clip_area(Outline(behind)).is_empty()
}
