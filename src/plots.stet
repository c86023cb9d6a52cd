// Rectangles of the paper, which keep names, dots, markers and the scale bar apart.
import ./flipbook { Pixel }

// The space that something takes up, in pixels.
pub data Plot { left: F64, right: F64, top: F64, bottom: F64 }

pub fn Plot.moved(self, by: Pixel) -> Plot {
  Plot { left: @left + by.x, right: @right + by.x, top: @top + by.y, bottom: @bottom + by.y }
}

pub fn Plot.overlaps(self, other: Plot) -> Bool {
  @left < other.right and other.left < @right and @top < other.bottom and other.top < @bottom
}

// Returns the share of the line between these two pixels that's inside the plot.
pub fn Plot.share_of_line(self, from: Pixel, to: Pixel) -> F64 {
  across = shares_between(@left, @right, from.x, to.x)
  down = shares_between(@top, @bottom, from.y, to.y)
  max(min(min(across.1, down.1), 1) - max(max(across.0, down.0), 0), 0)
}

// Returns how far along the way from `from` to `to` it enters the range, and how far it leaves it.
fn shares_between(low: F64, high: F64, from: F64, to: F64) -> (F64, F64) {
  if from == to {
    return (0, if low < from < high { 1 } else { 0 })
  }

  (a, b) = ((low - from) / (to - from), (high - from) / (to - from))
  (min(a, b), max(a, b))
}
