// Measures the towns' names in a frame of the SVG, with none of the code that placed them.
import vectors { vec2 }
import ./atlas { Atlas }
import ./flipbook { Pixel }
import ./journeys { Halt, Journeys }
import ./lettering { Lettering }
import ./screening { Film }
import ./viewer { Figure, Still, quoted_after }

pub fn check_names(film: Film, frame: Int, still: Still, journeys: Journeys) {
  (atlas, towns) = (film.atlas(frame), journeys.towns())
  for label in still.labels() {
    named = towns.filter(town => label.words() == [town.name])
    expect atlas.flaw_in_markers([label.at], named.map(town => town.site())) is none
  }

  is_ending = frame >= film.footage.last_two_seconds()
  due = towns.filter(town => {
    is_ending or not (film.careers.get(town.name)?.has_just_changed(frame) else false)
  })

  check_room(still, due, atlas, is_ending)

  last_stop = if is_ending { journeys.her.towns.last() } else { none }
  check_leaders(still, last_stop?.name)
  if last_stop is some(stop) and atlas.clearance(stop.site()) > 1e-9 {
    expect still.names().has(stop.name)
  }
}

// A box, by its middle and how far it reaches each way.
data Patch { middle: Pixel, reach: Pixel }

fn Patch.touches(self, other: Patch, margin: F64 = 0) -> Bool {
  gap = (@middle - other.middle).abs() - @reach - other.reach
  gap.x < margin and gap.y < margin
}

fn patches(still: Still, mark: Str, offset: Pixel, reach: Pixel) -> List<Patch> {
  still.positions(mark).map(at => Patch { middle: at + offset, reach })
}

// A line of text rises 0.92 of its size above the baseline, and falls 0.22 below.
fn patch_of(label: Figure) -> Patch {
  [some(x), some(y), some(size)] = [" x='", " y='", "font-size='"].map(
    name => (try quoted_after(label.source, name)).to_float()
  ) else panic("a name has a position and a size")
  half = Lettering { text: label.words()[0], size }.width() / 2
  shift = match quoted_after(label.source, "class='") else "" {
    "town end" => -half
    "town middle" => 0.0
    else => half
  }

  Patch { middle: label.at + vec2(x + shift, y - 0.35 * size), reach: vec2(half, 0.57 * size) }
}

// Returns specks along the line from a name's dot to the name, or nothing if it has no line.
fn leader_of(label: Figure) -> List<Patch> {
  [some(x1), some(y1), some(x2), some(y2)] = ["x1='", "y1='", "x2='", "y2='"].map(
    name => (try quoted_after(label.source, name)).to_float()
  ) else return []
  List.filled_by(101, step => Patch {
    middle: label.at + vec2(x1, y1).mix(vec2(x2, y2), F64(step) / 100),
    reach: vec2(0.0, 0.0),
  })
}

// A name is beside its dot, or is joined to it by a line that no name lies on. Only one may need
// that.
fn check_leaders(still: Still, may_have_one: Str?) {
  labels = still.labels()
  for label in labels {
    name = patch_of(label)
    [first, .., last] = leader_of(label) else {
      expect name.touches(Patch { middle: label.at, reach: vec2(19.5, 10.0) })
      continue
    }

    expect label.words()[0] == may_have_one
    expect (first.middle - label.at).length() < 5.1 and name.touches(last, margin: 2.5)
    expect (last.middle - label.at).length() > 5
    for speck in leader_of(label) {
      expect not labels.any(other => speck.touches(patch_of(other)))
    }
  }
}

// No name covers anything, and those of the towns that are `due` are shown if there's room.
fn check_room(still: Still, due: [Halt], atlas: Atlas, is_ending: Bool) {
  labels = still.labels()
  written = labels.map(label => patch_of(label))
  dots = patches(still, "'#town'", vec2(0.0, 0.0), vec2(5.0, 5.0))
  markers = patches(still, "'#traveler'", vec2(0.0, -21.5), vec2(14.8, 22.3))
    + patches(still, "'#card'", vec2(0.0, 0.0), vec2(16.2, 11.9))
    + patches(still, "'#card-in-hand'", vec2(19.0, -32.0), vec2(15.0, 12.9))
  for i, name in written {
    expect not (written[..i] + dots).any(other => name.touches(other))
    expect not (is_ending and markers.any(marker => name.touches(marker)))
  }

  bar = patches(still, "'scale'", vec2(75.0, -11.5), vec2(78.0, 14.0))
  expect not written.any(name => bar.any(other => name.touches(other)))

  // A name is left out only if something is in the way on all four sides.
  taken = written + dots + markers + bar + labels.flat_map(label => leader_of(label))
  for town in due.filter(town => atlas.clearance(town.site()) > 1e-9) {
    at = atlas.pixel(town.site())
    if labels.any(label => (label.at - at).length() < 0.08) { continue }
    half = Lettering { text: town.name, size: 15 }.width() / 2
    others = taken.filter(other => (other.middle - at).length() > 0.08 or other.reach.x > 5)
    for offset in [vec2(19 + half, 0), vec2(-19 - half, 0), vec2(0.0, 18.0), vec2(0.0, -18.0)] {
      name = Patch { middle: at + offset, reach: vec2(half, 8.5) }
      is_on_paper = 16 < name.middle.x - half and name.middle.x + half < 710
      expect not is_on_paper or others.any(other => name.touches(other, margin: 4.2))
    }
  }
}
