import ./atlas { strokes_of, touches }
import ./samples { is_filled }

type Fifths = Int where -15 <= it <= 15

// These land right on the rim and on the center, and repeat.
data Corner { x: Fifths, y: Fifths }

fn flats(corners: [Corner]) -> List<Flat> {
  corners.map(corner => vec2(F64(corner.x) / 5, F64(corner.y) / 5))
}

fn in_pixels(lines: [List<Flat>]) -> List<List<Flat>> {
  lines.map(line => line.map(flat => flat.scale(284)))
}

test "a step that passes through is kept, though both of its ends are outside" {
  parts = crop_line([vec2(-9.0, 0.6), vec2(9.0, 0.6), vec2(9.0, 1.1), vec2(-9.0, 1.1)])
  expect parts.map(part => part.map(flat => flat.x.round_to(6))) == [[-0.8, 0.8]]
}

test "all of a line that's inside is kept, and nothing else is drawn" (
  first: Corner,
  rest: List<Corner>,
) {
  line = flats([first] + rest)
  (whole, drawn) = (strokes_of(in_pixels([line])), strokes_of(in_pixels(crop_line(line))))
  for tenths in 0..=10 {
    for stroke in whole {
      pixel = stroke.start.mix(stroke.end, F64(tenths) / 10)
      if pixel.length() < 283.99 { expect touches(drawn, pixel) }
    }

    for stroke in drawn {
      pixel = stroke.start.mix(stroke.end, F64(tenths) / 10)
      expect pixel.length() < 284.001 and touches(whole, pixel)
    }
  }
}

test "any loop fills what it did inside, and is still closed" (first: Corner, rest: List<Corner>) {
  corners = flats([first] + rest + [first])
  cropped = if crop_loop(corners) is some(edge) { List.filled(1, edge) } else { [] }
  for edge in cropped {
    expect edge.all(flat => flat.length() < 1 + 1e-9)
    expect (edge[0] - edge[edge.size - 1]).length() < 1e-6
  }

  for ring in [0.11, 0.43, 0.71, 0.99] {
    for turn in 0..12 {
      flat = at_bearing(0.1 + F64(turn) / 2).scale(ring)
      expect is_filled(cropped, flat) == is_filled([corners], flat)
    }
  }
}

test "a loop that's all outside fills the whole map or none of it" {
  square = [vec2(-2.0, -2.0), vec2(2.0, -2.0), vec2(2.0, 2.0), vec2(-2.0, 2.0), vec2(-2.0, -2.0)]
  expect crop_loop(square) == along_rim(0, tau)
  expect crop_loop(square.map(corner => corner + vec2(4.0, 0.0))) is none
}

test "a loop that goes twice round the map fills none of it" {
  corners = [(0, -12), (7, 0), (0, 8), (-7, 0), (0, -9), (10, 5), (-8, 5), (0, -12)]
  expect crop_loop(flats(corners.map(((x, y)) => Corner { x, y }))) is none
}
