import ./names { place }
import ./samples { town }

const oslo = town("Oslo", 300, 300)

fn place_oslo(obstacles: [Plot]) -> List<Label> {
  place([Town { ..oslo, is_needed: true }], obstacles)
}

// This blocks every side of a name in Oslo.
const crowd = Plot { left: 270, right: 330, top: 275, bottom: 320 }

test "a name that must be shown has a leader only if it has no free side, and it's a short one" {
  expect place_oslo([]).map(label => label.leader_end) == [none]
  expect place([oslo], [crowd]).is_empty()
  expect place_oslo([crowd]).map(label => copy label.picture.text()) == [
    "<text class='town middle' x='0' y='38' font-size='15'>Oslo</text>"
      + "<line class='leader' x1='0' y1='4' x2='0' y2='24'/>",
  ]
}

test "a town that's needed chooses first wherever it's listed, and no other gets a leader" {
  needed = Town { ..town("Moss", 300, 300, east: 1), is_needed: true }
  expect place([oslo, needed], []).map(label => (copy label.name.text, label.side))
    == [("Moss", :right), ("Oslo", :left)]
  expect place([oslo, needed], [crowd]).map(label => label.name) == [needed.name]
}

test "a leader keeps clear of another dot" {
  dot = Plot { left: 295, right: 305, top: 307, bottom: 317 }
  [label] = place_oslo([crowd, dot]) else panic("it's named")
  drawn = Plot { left: 296, right: 304, top: 308, bottom: 316 }
  expect label.leader_end is some(end) and drawn.share_of_line(oslo.at, end) == 0
}

test "a leader points at its name, even if one along the name's edge would be shorter" {
  wall = Plot { left: 0, right: 301, top: 0, bottom: 720 }
  [label] = place_oslo([crowd, wall]) else panic("it's named")
  end = (label.leader_end else panic("it has a leader")) - oslo.at
  expect if label.side == :right { end.x >= end.y.abs() } else { end.y.abs() >= end.x }
}

test "another name gives way to a leader" {
  leader = Label {
    name: oslo.name,
    side: :below,
    picture: "",
    at: oslo.at,
    plot: crowd,
    leader_end: vec2(each(300.0, 320), 400),
  }

  across = Plot { left: 280, right: 340, top: 340, bottom: 358 }
  expect not is_free(across, [], [leader])
  expect is_free(across.moved(vec2(each(-45.0, 35), 0)), [], [leader])
  expect is_free(across.moved(vec2(0.0, 61)), [], [leader])
}

// All of the paper is taken, except for this.
fn all_but(hole: Plot) -> List<Plot> {
  paper = Plot { left: 0, right: 1280, top: 0, bottom: 720 }
  [
    Plot { ..paper, right: hole.left },
    Plot { ..paper, left: hole.right },
    Plot { ..paper, bottom: hole.top },
    Plot { ..paper, top: hole.bottom },
  ]
}

type Across = Int where 15 <= it <= 665
type Down = Int where 15 <= it <= 619

// The name needs 43 pixels by 18, and the dot's own space isn't free.
test "a leader finds the only free space, wherever that is" (x: Across, y: Down) {
  set_time_limit(120s)
  hole = Plot { left: 0, right: 46, top: 0, bottom: 22 }.moved(vec2(F64(x), F64(y)))
  if hole.overlaps(Plot { left: 294.5, right: 305.5, top: 294.5, bottom: 305.5 }) { return }
  expect place_oslo(all_but(hole)).size == 1
}

test "a name takes the only free space, even if that's too near the dot for a full leader" {
  expect place_oslo(all_but(Plot { left: 235, right: 281, top: 282, bottom: 304 })).size == 1
}

test "with no free space on the map, a name doesn't stray onto the calendar or the ruler" {
  calendar = Plot { left: 690, right: 1280, top: 0, bottom: 720 }
  ruler = Plot { left: 0, right: 1280, top: 630, bottom: 720 }
  expect place_oslo(all_but(each(calendar, ruler))).is_empty()
}
