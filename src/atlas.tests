// A plain model of the globe's picture. It uses the textbook's formulas for an orthographic map and
// a great circle, in latitudes and longitudes, and none of the code in view.stet or earth.stet.
import math { pi, tau }
import vectors { vec2 }
import ./flipbook { Pixel }
import ./sphere { Point }

// In radians.
pub data Site { north: F64, east: F64 }

pub fn Site.from_degrees(north: F64, east: F64) -> Site {
  Site { north: north.to_radians(), east: east.to_radians() }
}

pub fn Site.under(point: Point) -> Site {
  Site { north: point.z.atan2(point.x.hypot(point.y)), east: point.y.atan2(point.x) }
}

// The globe as seen from above a site, magnified so many times, and the disk that it's seen in.
pub data Atlas { over: Site, times: F64, middle: Pixel, radius: F64 }

// This is 1 in the middle of the disk, 0 at the whole globe's rim and negative on the far side.
pub fn Atlas.height(self, site: Site) -> F64 {
  @over.north.sin() * site.north.sin()
    + @over.north.cos() * site.north.cos() * (site.east - @over.east).cos()
}

// This is positive just for a site that's in view. In a close-up, it's a share of the radius.
pub fn Atlas.clearance(self, site: Site) -> F64 {
  if @times == 1 or @height(site) < 0 { return @height(site) - (@times - 1) }
  1 - (@pixel(site) - @middle).length() / @radius
}

// Returns where the site would be if the globe were made of glass.
pub fn Atlas.pixel(self, site: Site) -> Pixel {
  x = site.north.cos() * (site.east - @over.east).sin()
  y = @over.north.cos() * site.north.sin()
    - @over.north.sin() * site.north.cos() * (site.east - @over.east).cos()
  @middle + vec2(x, -y).scale(@radius * @times)
}

// In pixels. A chord of 6 degrees strays 0.39 from its arc, and rounding to quarters adds 0.18.
const line_slack = 0.6

// Something that only just peeps over the rim can fall between two of a line's points.
const rim_slack = 0.002

// Returns a position that's drawn and shouldn't be, or the other way round. The sites along each
// line have to be at most 2 degrees apart.
pub fn Atlas.flaw_in_lines(self, drawn: [List<Pixel>], lines: [List<Site>]) -> Pixel? {
  var allowed = List<Stroke>()
  inked = strokes_of(drawn)
  for line in lines {
    heights = line.map(site => @height(site))
    pixels = line.map(site => @pixel(site))
    for i, pixel in pixels {
      if @clearance(line[i]) > rim_slack and not touches(inked, pixel) { return pixel }
      if i > 0 and max(heights[i - 1], heights[i]) > -rim_slack {
        allowed.push(Stroke { start: pixels[i - 1], end: pixel })
      }
    }
  }

  for stroke in inked {
    for pixel in [stroke.start, stroke.start.mix(stroke.end, 0.5), stroke.end] {
      if not touches(allowed, pixel) or (pixel - @middle).length() > @radius + 0.2 { return pixel }
    }
  }

  none
}

// The same for markers, whose positions are rounded to a tenth of a pixel. One that's exactly on
// the rim may be drawn or not.
pub fn Atlas.flaw_in_markers(self, drawn: [Pixel], sites: [Site]) -> Pixel? {
  var unexplained = copy drawn
  for site in sites.filter(site => @clearance(site) > -1e-9) {
    if unexplained.find_where(pixel => (pixel - @pixel(site)).length() < 0.08) is some(i) {
      _ = unexplained.remove(i)
    } else if @clearance(site) > 1e-9 {
      return @pixel(site)
    }
  }

  unexplained.first()
}

pub data Stroke { start: Pixel, end: Pixel }

pub fn strokes_of(lines: [List<Pixel>]) -> List<Stroke> {
  lines.flat_map(line => {
    List.filled_by(line.size - 1, i => Stroke { start: line[i], end: line[i + 1] })
  })
}

pub fn touches(strokes: [Stroke], pixel: Pixel) -> Bool {
  strokes.any(stroke => {
    step = stroke.end - stroke.start
    share = (pixel - stroke.start).dot(step) / max(step.length_squared(), 1e-12)
    (stroke.start + step.scale(share.clamp(0, 1)) - pixel).length() < line_slack
  })
}

const coast_file: [u8] = embed "coasts.txt"

// Returns the corners of each outline.
pub fn coasts() -> List<List<Site>> {
  coast_file.utf8_lossy().split_text("\n\n").list()[1..].map(outline => {
    outline.words().filter_map(word => {
      (east, north) = word.cut(',')
      Site.from_degrees(try (try north).to_float(), try east.to_float())
    })
  })
}

// Counts the coasts on the way due north to the pole, which is at sea.
pub fn is_land(outlines: [List<Site>], site: Site) -> Bool {
  var crossed = 0
  for corners in outlines {
    for i, a in corners {
      b = corners[(i + 1) % corners.size]
      (past_a, past_b) = (east_of(a, site), east_of(b, site))
      if (past_a > 0) == (past_b > 0) or (past_a - past_b).abs() > pi { continue }
      slope =
        (b.north.tan() * past_a.sin() - a.north.tan() * past_b.sin()) / (past_a - past_b).sin()
      if slope.atan() > site.north { crossed += 1 }
    }
  }

  crossed % 2 == 1
}

fn east_of(origin: Site, site: Site) -> F64 { (site.east - origin.east + pi).floor_mod(tau) - pi }
