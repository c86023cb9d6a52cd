// Finds room for the towns' names on the map.
import markup
import ./flipbook { Pixel }
import ./lettering

const font_size = 15.0
const max_width = 220.0

// A line of text reaches this far above and below its middle, which is 5 above its baseline.
const half_height = 9.0
const outline = 2.0  // Each letter has a pale edge.

// A name stays between the paper's border and the calendar.
const leftmost = 14.0
const rightmost = 712.0

// The space that something takes up, in pixels.
pub data Plot { left: F64, right: F64, top: F64, bottom: F64 }

pub fn Plot.moved(self, by: Pixel) -> Plot {
  Plot { left: @left + by.x, right: @right + by.x, top: @top + by.y, bottom: @bottom + by.y }
}

pub fn Plot.overlaps(self, other: Plot) -> Bool {
  @left < other.right and other.left < @right and @top < other.bottom and other.top < @bottom
}

// These are tried in order. A name beside its dot is clear of the card, and below comes before
// above, where she stands. `behind` is the share of the name that's to the left of `x`.
table Side    | class: Str    | x: F64 | y: F64 | behind: F64 {
  right       | "town"        | 19     | 0      | 0
  left        | "town end"    | -19    | 0      | 1
  below       | "town middle" | 0      | 18     | 0.5
  above       | "town middle" | 0      | -18    | 0.5
  below_right | "town"        | -4     | 18     | 0
  below_left  | "town end"    | 4      | 18     | 1
  above_right | "town"        | -4     | -18    | 0
  above_left  | "town end"    | 4      | -18    | 1
}

fn Side.plot(self, width: F64) -> Plot {
  left = @x - width * @behind
  Plot {
    left: left - outline,
    right: left + width + outline,
    top: @y - half_height,
    bottom: @y + half_height,
  }
}

pub data Town { name: Text, at: Pixel }

// The picture is drawn around the town's dot.
pub data Label { picture: Html, at: Pixel, plot: Plot }

// Earlier towns choose first, and a name that has no free side is left out.
pub fn place(towns: [Town], obstacles: [Plot]) -> List<Label> {
  claim every label in result {
    any town in towns { identical(label.at, town.at) }
  }

  claim every label in result {
    every obstacle in obstacles { not label.plot.overlaps(obstacle) }
  }

  claim every later in 0..result.size {
    every earlier in 0..later { not result[later].plot.overlaps(result[earlier].plot) }
  }

  var labels = List<Label>()
  for town in towns {
    name = lettering.fit(town.name, font_size, max_width)
    width = name.width()
    free = Side.all.filter(side => is_free(side.plot(width).moved(town.at), obstacles, labels))
    side =
      free.first_where(side => not is_misleading(side, town, towns)) else free.first() else continue
    picture = name.at(side.class, side.x, side.y + 5)
    labels.push(Label { picture, at: town.at, plot: side.plot(width).moved(town.at) })
  }

  labels
}

fn is_free(plot: Plot, obstacles: [Plot], labels: [Label]) -> Bool {
  leftmost < plot.left
    and plot.right < rightmost
    and not labels.any(label => plot.overlaps(label.plot))
    and not obstacles.any(obstacle => plot.overlaps(obstacle))
}

// Another dot lies between the name and its own.
fn is_misleading(side: Side, town: Town, towns: [Town]) -> Bool {
  side.y == 0 and towns.any(other => {
    offset = other.at - town.at
    0 < offset.x / side.x < 1 and offset.y.abs() < half_height
  })
}
