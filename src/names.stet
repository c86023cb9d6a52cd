// Chooses a side of its dot for each town's name.
import ./labels { Label, Side, Town, half_height, is_free }
import ./leaders
import ./lettering
import ./plots { Plot }

const font_size = 15.0
const max_width = 220.0

// Each label is on a town, and its space overlaps no obstacle and no other label's.
pub spec fn is_tidy(labels: [Label], towns: [Town], obstacles: [Plot]) -> Bool {
  (every label in labels {
    any town in towns { identical(label.at, town.at) }
  })
    and (every label in labels {
      every obstacle in obstacles { not label.plot.overlaps(obstacle) }
    })
    and every later in 0..labels.size {
      every earlier in 0..later { not labels[later].plot.overlaps(labels[earlier].plot) }
    }
}

// A town that's needed chooses first, and gets a leader if it has no free side. The others choose
// in order, and are left out if they have none.
pub fn place(towns: [Town], obstacles: [Plot]) -> List<Label> {
  claim is_tidy(result, towns, obstacles)
  claim every label in result {
    any town in towns { label.name == town.name and town.sides.has(label.side) }
  }

  var labels = List<Label>()
  for town in towns.sorted_by(town => not town.is_needed) {
    words = lettering.fit(town.name.text, font_size, max_width)
    width = words.width()
    free = town.sides.filter(side => is_free(side.plot(width).moved(town.at), obstacles, labels))
    clear = free.first_where(side => not is_misleading(side, town, towns))
    if (clear else free.first()) is some(side) {
      picture = words.at(side.class, side.x, side.y + 5)
      plot = side.plot(width).moved(town.at)
      labels.push(Label { name: town.name, side, picture, at: town.at, plot })
    } else if town.is_needed and leaders.label(town, words, obstacles, labels) is some(label) {
      labels.push(label)
    }
  }

  labels
}

// Another dot lies between the name and its own.
fn is_misleading(side: Side, town: Town, towns: [Town]) -> Bool {
  side.y == 0 and towns.any(other => {
    offset = other.at - town.at
    0 < offset.x / side.x < 1 and offset.y.abs() < half_height
  })
}
