import ./atlas
import ./samples { Spot, is_filled }
import ./view { View }

table Landmark      | north: F64 | east: F64 | is_land: Bool {
  sahara            | 23         | 10        | true
  mongolia          | 47         | 103       | true
  kansas            | 38         | -98       | true
  amazon            | -5         | -60       | true
  outback           | -25        | 134       | true
  south_pole        | -90        | 0         | true
  north_pole        | 90         | 0         | false
  opposite_sahara   | -23        | -170      | false
  opposite_mongolia | -47        | -85       | false
  opposite_kansas   | -38        | 82        | false
  opposite_outback  | 25         | -46       | false
  caspian           | 42         | 50.5      | false
}

test "from every side, land is land and no continent shows through the sea" (over: Spot) {
  view = View.over(F64(over.north), F64(over.east))
  loops = land().flat_map(outline => view.clip_area(outline))
  for landmark in Landmark.all {
    // At the very rim, everything is squeezed into less than a pixel.
    if view.locate(sphere.point(landmark.north, landmark.east)) is some(flat)
        and flat.length() < 0.998 {
      expect is_filled(loops, flat) == landmark.is_land
    }
  }
}

type Magnification = Int where 2 <= it <= 30

test "in a close-up, just the land is filled, on a coast, far inland or out at sea" (
  over: Spot,
  corner: u16?,
  times: Magnification,
) {
  outlines = atlas.coasts()
  corners = outlines.flat_map(outline => copy outline)
  site = corner.map(i => corners[Int(i) % corners.size])
    else atlas.Site.from_degrees(F64(over.north), F64(over.east))
  view = View.over(site.north.to_degrees(), site.east.to_degrees(), F64(times))
  loops = land().flat_map(outline => view.clip_area(outline))
  expect loops.all(edge => edge.all(flat => flat.length() < 1 + 1e-9))

  edges = atlas.strokes_of(loops.map(edge => edge.map(flat => flat.scale(284))))
  for turn in 0..40 {
    toward = sphere.point(F64(turn * 37 % 179 - 89), F64(turn * 101))
    arc = sphere.shortest_arc(sphere.point(site.north.to_degrees(), site.east.to_degrees()), toward)
    point = arc.after(F64(turn + 1) * 1.4 / F64(times))
    flat = view.locate(point) else panic("that's within the rim")
    if not atlas.touches(edges, flat.scale(284)) and point.z.abs() < 0.99999 {
      expect is_filled(loops, flat) == atlas.is_land(outlines, atlas.Site.under(point))
    }
  }
}

fn sketch() -> List<List<Point>> {
  atlas.coasts().map(corners => {
    corners.map(site => sphere.point(site.north.to_degrees(), site.east.to_degrees()))
  })
}

// `clip_area` takes this and the next for granted.
test "each outline fits inside a hemisphere" {
  for corners in sketch() {
    var middle = corners[0]
    for corner in corners[1..] { middle += corner }
    expect corners.all(corner => corner.dot(middle) > 0)
  }
}

data Edge { start: Point, end: Point }

// The other edge is nearby, and its ends are on opposite sides of this one's great circle.
fn Edge.divides(self, other: Edge) -> Bool {
  axis = @start.cross(@end)
  @start.dot(other.start) > 0 and axis.dot(other.start) * axis.dot(other.end) < -1e-15
}

test "no coast crosses itself or another" {
  edges = sketch().flat_map(corners => {
    List.filled_by(corners.size, i => Edge {
      start: corners[i],
      end: corners[(i + 1) % corners.size],
    })
  })

  crossing = edges.filter(edge => edges.any(other => edge.divides(other) and other.divides(edge)))
  expect crossing.map(edge => (sphere.degrees_east(edge.start), sphere.degrees_north(edge.start)))
    == []
}

test "the date line runs from pole to pole, near the 180th meridian" {
  line = Earth().date_line
  expect line[0].z > 0.9999 and line[line.size - 1].z < -0.9999
  expect line[1..line.size - 1].all(point => sphere.degrees_east(point).abs() > 149)
}
