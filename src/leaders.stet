// Finds room for a name that has no free side, and joins it to its dot by a thin line, or leader.
import markup
import math { tau }
import vectors { vec2 }
import ./flipbook { Pixel }
import ./labels { Label, Side, Town, is_free }
import ./lettering { Lettering }
import ./plots { Plot }

const dot_radius = 4.0
const min_leader = 6    // This just clears the dot.
const max_leader = 940  // This reaches from corner to corner.

// Some of a leader this long shows even if the card lies on the dot.
const plain_leader = 24.0

// A leader may be this much longer than it has to be, to be easier to see.
const max_detour = 40

// A place for a name at the end of a leader, which is at `end` from the dot. The name goes on from
// there toward `side`.
data Spot { end: Pixel, side: Side, plot: Plot }

// Returns none only if the map has no free space.
pub fn label(town: Town, words: Lettering, obstacles: [Plot], labels: [Label]) -> Label? {
  find_spot(town, words.width(), obstacles, labels)?.label(town, words)
}

// Looks in wider and wider rings round the dot.
fn find_spot(town: Town, width: F64, obstacles: [Plot], labels: [Label]) -> Spot? {
  claim if result is some(spot) {
    is_free(spot.plot, obstacles, labels) and town.sides.has(spot.side)
  }

  sides = town.sides.filter(side => side is :right | :left | :below | :above)
  var free = List<Spot>()
  for length in min_leader..max_leader by 2 {
    invariant every spot in free {
      is_free(spot.plot, obstacles, labels) and sides.has(spot.side)
    }

    if free.first() is some(nearest) and F64(length - max_detour) > nearest.end.length() { break }
    free.append(
      ring_of_spots(town.at, width, sides, length)
        .filter(spot => is_free(spot.plot, obstacles, labels))
    )
  }

  // A leader that runs under a marker is hard to follow, and one over a dot seems to start there.
  free.min_by(spot => {
    hidden = obstacles.sum(obstacle => obstacle.share_of_line(town.at, town.at + spot.end))
    length = spot.end.length()
    (length < plain_leader, spot.is_askew(), length * (1 + 4 * hidden))
  })
}

// The spots are about two pixels apart. Each name leads away from the dot, clear of its own leader.
fn ring_of_spots(dot: Pixel, width: F64, sides: [Side], length: Int) -> List<Spot> {
  claim every spot in result { sides.has(spot.side) }

  var spots = List<Spot>()
  for step in 0..3 * length {
    angle = tau * F64(step) / F64(3 * length)
    end = vec2((F64(length) * angle.cos()).round(), (F64(length) * angle.sin()).round())
    for side in sides {
      if side.x * end.x + side.y * end.y <= 0 { continue }
      spots.push(Spot { end, side, plot: side.plot(width).moved(dot + end - side.near_edge()) })
    }
  }

  spots
}

// The leader runs along the name's edge more than it points at the name.
fn Spot.is_askew(self) -> Bool { (@end.x.abs() < @end.y.abs()) == (@side.y == 0) }

fn Spot.label(self, town: Town, words: Lettering) -> Label {
  shift = @end - @side.near_edge()
  start = @end.scale(dot_radius / @end.length())
  text = words.at(@side.class, @side.x + shift.x, @side.y + shift.y + 5)
  (x, y) = (start.x.round_to(1), start.y.round_to(1))
  leader: Html = "<line class='leader' x1='{x}' y1='{y}' x2='{@end.x}' y2='{@end.y}'/>"
  Label {
    name: town.name,
    side: @side,
    picture: Html.join([text, leader]),
    at: town.at,
    plot: @plot,
    leader_end: town.at + @end,
  }
}
