// A town's name as it's written on the map: where it can go, and the space that it takes.
import markup
import vectors { vec2 }
import ./flipbook { Pixel }
import ./places { Place }
import ./plots { Plot }

// A line of text reaches this far above and below its middle, which is 5 above its baseline.
pub const half_height = 9.0
const outline = 2.0  // Each letter has a pale edge.

// A name stays between the paper's border, the calendar and the ruler.
const leftmost = 14.0
const rightmost = 712.0
const topmost = 14.0
const bottommost = 642.0

// These are tried in order. A name beside its dot is clear of the card, and below comes before
// above, where she stands. `behind` is the share of the name that's to the left of `x`.
pub table Side | class: Str    | x: F64 | y: F64 | behind: F64 {
  right        | "town"        | 19     | 0      | 0
  left         | "town end"    | -19    | 0      | 1
  below        | "town middle" | 0      | 18     | 0.5
  above        | "town middle" | 0      | -18    | 0.5
  below_right  | "town"        | -4     | 18     | 0
  below_left   | "town end"    | 4      | 18     | 1
  above_right  | "town"        | -4     | -18    | 0
  above_left   | "town end"    | 4      | -18    | 1
}

pub fn Side.plot(self, width: F64) -> Plot {
  left = @x - width * @behind
  Plot {
    left: left - outline,
    right: left + width + outline,
    top: @y - half_height,
    bottom: @y + half_height,
  }
}

// Returns the middle of the edge that faces the dot, for a name straight beside, below or above it.
pub fn Side.near_edge(self) -> Pixel {
  plot = @plot(0)
  vec2(0.0.clamp(plot.left, plot.right), 0.0.clamp(plot.top, plot.bottom))
}

// Two places may be called the same, and one place may be called something else on another visit.
pub data Name { text: Text, place: Place }

pub data Town {
  name: Name,
  at: Pixel,
  sides: List<Side> = Side.all,  // Its name may only go on these.
  is_needed: Bool = false,       // Its name has to be shown, even if that takes a leader.
}

// The picture is drawn around the town's dot. A name that's away from the dot has a leader, which
// is a line from there to `leader_end`.
pub data Label {
  name: Name,
  side: Side,
  picture: Html,
  at: Pixel,
  plot: Plot,
  leader_end: Pixel? = none,
}

pub fn is_free(plot: Plot, obstacles: [Plot], labels: [Label]) -> Bool {
  leftmost < plot.left
    and plot.right < rightmost
    and topmost < plot.top
    and plot.bottom < bottommost
    and not labels.any(label => label.is_in_the_way_of(plot))
    and not obstacles.any(obstacle => plot.overlaps(obstacle))
}

fn Label.is_in_the_way_of(self, plot: Plot) -> Bool {
  plot.overlaps(@plot) or (@leader_end is some(end) and plot.share_of_line(@at, end) > 0)
}
