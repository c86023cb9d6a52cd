// Finds room for the towns' names on the map.
import markup
import math { tau }
import vectors { vec2 }
import ./flipbook { Pixel }
import ./lettering { Lettering }
import ./places { Place }
import ./plots { Plot }

const font_size = 15.0
const max_width = 220.0

// A line of text reaches this far above and below its middle, which is 5 above its baseline.
const half_height = 9.0
const outline = 2.0  // Each letter has a pale edge.

// A name stays between the paper's border, the calendar and the ruler.
const leftmost = 14.0
const rightmost = 712.0
const topmost = 14.0
const bottommost = 642.0

// These are tried in order. A name beside its dot is clear of the card, and below comes before
// above, where she stands. `behind` is the share of the name that's to the left of `x`.
pub table Side | class: Str    | x: F64 | y: F64 | behind: F64 {
  right        | "town"        | 19     | 0      | 0
  left         | "town end"    | -19    | 0      | 1
  below        | "town middle" | 0      | 18     | 0.5
  above        | "town middle" | 0      | -18    | 0.5
  below_right  | "town"        | -4     | 18     | 0
  below_left   | "town end"    | 4      | 18     | 1
  above_right  | "town"        | -4     | -18    | 0
  above_left   | "town end"    | 4      | -18    | 1
}

fn Side.plot(self, width: F64) -> Plot {
  left = @x - width * @behind
  Plot {
    left: left - outline,
    right: left + width + outline,
    top: @y - half_height,
    bottom: @y + half_height,
  }
}

// Two places may be called the same, and one place may be called something else on another visit.
pub data Name { text: Text, place: Place }

// Its name may only go on these sides.
pub data Town { name: Name, at: Pixel, sides: List<Side> = Side.all }

// The picture is drawn around the town's dot. A name that's away from the dot has a leader, which
// is a line from there to `leader_end`.
pub data Label {
  name: Name,
  side: Side,
  picture: Html,
  at: Pixel,
  plot: Plot,
  leader_end: Pixel? = none,
}

// Each label is on a town, and its space overlaps no obstacle and no other label's.
pub spec fn is_tidy(labels: [Label], towns: [Town], obstacles: [Plot]) -> Bool {
  (every label in labels {
    any town in towns { identical(label.at, town.at) }
  })
    and (every label in labels {
      every obstacle in obstacles { not label.plot.overlaps(obstacle) }
    })
    and every later in 0..labels.size {
      every earlier in 0..later { not labels[later].plot.overlaps(labels[earlier].plot) }
    }
}

// Earlier towns choose first. A name that has no free side is left out, except that the one at the
// `needed` place gets a leader.
pub fn place(towns: [Town], obstacles: [Plot], needed: Place? = none) -> List<Label> {
  claim is_tidy(result, towns, obstacles)
  claim if needed is none {
    every label in result {
      any town in towns { label.name == town.name and town.sides.has(label.side) }
    }
  }

  var labels = List<Label>()
  for town in towns {
    words = lettering.fit(town.name.text, font_size, max_width)
    width = words.width()
    free = town.sides.filter(side => is_free(side.plot(width).moved(town.at), obstacles, labels))
    clear = free.first_where(side => not is_misleading(side, town, towns))
    if (clear else free.first()) is some(side) {
      picture = words.at(side.class, side.x, side.y + 5)
      plot = side.plot(width).moved(town.at)
      labels.push(Label { name: town.name, side, picture, at: town.at, plot })
    } else if town.name.place == needed
        and find_spot(town.at, width, obstacles, labels) is some(spot) {
      labels.push(spot.label(town, words))
    }
  }

  labels
}

fn is_free(plot: Plot, obstacles: [Plot], labels: [Label]) -> Bool {
  leftmost < plot.left
    and plot.right < rightmost
    and topmost < plot.top
    and plot.bottom < bottommost
    and not labels.any(label => label.is_in_the_way_of(plot))
    and not obstacles.any(obstacle => plot.overlaps(obstacle))
}

fn Label.is_in_the_way_of(self, plot: Plot) -> Bool {
  plot.overlaps(@plot) or (@leader_end is some(end) and plot.share_of_line(@at, end) > 0)
}

// Another dot lies between the name and its own.
fn is_misleading(side: Side, town: Town, towns: [Town]) -> Bool {
  side.y == 0 and towns.any(other => {
    offset = other.at - town.at
    0 < offset.x / side.x < 1 and offset.y.abs() < half_height
  })
}

const dot_radius = 4.0
const min_leader = 6    // This just clears the dot.
const max_leader = 940  // This reaches from corner to corner.

// Some of a leader this long shows even if the card lies on the dot.
const plain_leader = 24.0

// A leader may be this much longer than it has to be, to be easier to see.
const max_detour = 40

// A place for a name at the end of a leader, which is at `end` from the dot. The name goes on from
// there toward `side`.
data Spot { end: Pixel, side: Side, plot: Plot }

// Looks in wider and wider rings round the dot, and returns none only if there's no free space.
fn find_spot(dot: Pixel, width: F64, obstacles: [Plot], labels: [Label]) -> Spot? {
  claim if result is some(spot) { is_free(spot.plot, obstacles, labels) }

  var free = List<Spot>()
  for length in min_leader..max_leader by 2 {
    invariant every spot in free { is_free(spot.plot, obstacles, labels) }

    if free.first() is some(nearest) and F64(length - max_detour) > nearest.end.length() { break }
    free.append(
      ring_of_spots(dot, width, length).filter(spot => is_free(spot.plot, obstacles, labels))
    )
  }

  // A leader that runs under a marker is hard to follow, and one over a dot seems to start there.
  free.min_by(spot => {
    hidden = obstacles.sum(obstacle => obstacle.share_of_line(dot, dot + spot.end))
    length = spot.end.length()
    (length < plain_leader, spot.is_askew(), length * (1 + 4 * hidden))
  })
}

// The spots are about two pixels apart. Each name leads away from the dot, clear of its own leader.
fn ring_of_spots(dot: Pixel, width: F64, length: Int) -> List<Spot> {
  var spots = List<Spot>()
  for step in 0..3 * length {
    angle = tau * F64(step) / F64(3 * length)
    end = vec2((F64(length) * angle.cos()).round(), (F64(length) * angle.sin()).round())
    for side in [Side.right, :left, :below, :above] {
      if side.x * end.x + side.y * end.y <= 0 { continue }
      spots.push(Spot { end, side, plot: side.plot(width).moved(dot + end - side.near_edge()) })
    }
  }

  spots
}

// Returns the middle of the edge that faces the dot, for a name straight beside, below or above it.
fn Side.near_edge(self) -> Pixel {
  plot = @plot(0)
  vec2(0.0.clamp(plot.left, plot.right), 0.0.clamp(plot.top, plot.bottom))
}

// The leader runs along the name's edge more than it points at the name.
fn Spot.is_askew(self) -> Bool { (@end.x.abs() < @end.y.abs()) == (@side.y == 0) }

fn Spot.label(self, town: Town, words: Lettering) -> Label {
  shift = @end - @side.near_edge()
  start = @end.scale(dot_radius / @end.length())
  text = words.at(@side.class, @side.x + shift.x, @side.y + shift.y + 5)
  (x, y) = (start.x.round_to(1), start.y.round_to(1))
  leader: Html = "<line class='leader' x1='{x}' y1='{y}' x2='{@end.x}' y2='{@end.y}'/>"
  Label {
    name: town.name,
    side: @side,
    picture: Html.join([text, leader]),
    at: town.at,
    plot: @plot,
    leader_end: town.at + @end,
  }
}
