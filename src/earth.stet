// What's printed on the globe: the land, a grid and the date line.
import ./sphere { Point }
import ./view { Outline }

const coasts: [u8] = embed "coasts.txt"

// The date line bends around Chukotka, the Aleutians, Kiribati and Tonga.
const date_line_corners = """
  180,90 180,75 -169,68 -169,65.5 170,53 180,48 180,-1 -162,-1 -162,5 -156,5 -150,-8 -150,-12
  -156,-12 -157,-8 -171,-8 -171,-15 -172.5,-15.5 -172.5,-45 180,-51 180,-90
  """

// Each of the grids has twice as many points along its parallels as the one before.
pub data Earth { land: List<Outline>, grids: List<List<List<Point>>>, date_line: List<Point> }

pub fn Earth.new() -> Earth {
  Earth {
    land: land(),
    grids: [60, 120, 240].map(steps => grid(steps)),
    date_line: join_up(read_corners(date_line_corners)),
  }
}

// A parallel bends, so a close-up needs more points to keep it within half a pixel.
pub fn Earth.grid(self, magnification: F64) -> read List<List<Point>> {
  @grids[if magnification < 2 { 0 } else if magnification < 8 { 1 } else { 2 }]
}

fn land() -> List<Outline> {
  text = coasts.utf8() else panic("coasts.txt is text")
  text.split_text("\n\n").filter_map(paragraph => {
    if paragraph.starts_with("#") { return none }
    corners = read_corners(paragraph.cut(':').1 else panic("an outline has a name"))
    Outline(join_up(corners + [corners[0]]))
  })
}

fn read_corners(text: Str) -> List<Point> {
  text.words().map(pair => {
    [some(east), some(north)] =
      pair.split(',').map(number => number.to_float()) else panic("a corner is two numbers")
    sphere.point(north, east)
  })
}

// Adds points between corners that are far apart, so that the line hugs the globe.
fn join_up(corners: [Point]) -> List<Point> {
  var line: List<Point> = [corners[0]]
  for i in 1..corners.size {
    arc = sphere.shortest_arc(corners[i - 1], corners[i])
    line.extend(
      if arc.degrees > 5 { arc.points_until(arc.degrees)[1..] } else { corners[i..i + 1] }
    )
  }

  line
}

// A meridian and a parallel every 30 degrees. A meridian has a point every 6.
fn grid(parallel_steps: Int) -> List<List<Point>> {
  meridians = List.filled_by(12, line => {
    List.filled_by(31, step => sphere.point(F64(step * 6 - 90), F64(line * 30)))
  })

  parallels = List.filled_by(5, line => {
    List.filled_by(
      parallel_steps + 1,
      step => sphere.point(F64(line * 30 - 60), F64(step * 360) / F64(parallel_steps)),
    )
  })

  meridians + parallels
}
