import random
import vectors { vec2 }
import ./samples { town }

const oslo = town("Oslo", 300, 300)
const on_the_right = Plot { left: 320, right: 330, top: 299, bottom: 301 }

// Returns each frame in which Oslo's name changes, and the side that it takes.
fn changes(is_blocked: fn(Int) -> Bool) -> List<(Int, Side?)> {
  var history = History(), found = List<(Int, Side?)>()
  for frame in 0..100 {
    obstacles: List<Plot> = if is_blocked(frame) { [on_the_right] } else { [] }
    found.push((frame, history.place(frame, [oslo], obstacles).first()?.side))
  }

  found.dedup_by(((_, side)) => side)
  found
}

test "a name that has moved keeps its side for just a second" {
  expect changes(frame => frame == 30) == [(0, :right), (30, :left), (55, :right)]
}

test "a name that can't keep its side goes, and stays away for just a second" {
  expect changes(frame => frame == 24) == [(0, :right), (24, none), (49, :right)]
}

test "namesakes are held apart, and so are two names of one place" {
  var history = History()
  _ = history.place(0, [oslo], [])
  other = each(town("Oslo", 300, 300, east: 1), town("Christiania", 300, 300))
  expect history.place(1, [other], [on_the_right]).map(label => label.side) == [:left]
}

// The sides that the name has been on in each frame so far say whether it's held.
fn has_just_changed(film: [List<Label>], name: Name) -> Bool {
  sides = film.last_items(25).map(labels => side_of(labels, name))
  sides.any(side => side != if film.size < 25 { none } else { sides[0] })
}

fn side_of(labels: [Label], name: Name) -> Side? {
  labels.first_where(label => label.name == name)?.side
}

fn has_room(town: Town, obstacles: [Plot], labels: [Label]) -> Bool {
  names.place([town], obstacles + labels.map(label => label.plot)).size == 1
}

test "as towns jostle, a held name only goes if it must, and any other is shown if there's room" (
  seed: u32,
) {
  set_time_limit(120s)
  var rng = random.new(seed), history = History(), film = List<List<Label>>()
  var towns = List.filled_by(8, i => town("Town {i % 6}", 300 + 9 * F64(i), 300, east: i))
  for frame in 0..120 {
    for edit town in towns {
      town.at += vec2(rng.float() - 0.5, rng.float() - 0.5).scale(6)
    }

    if rng.below(10) == 0 { rng.shuffle(edit towns) }
    in_view = towns[1..]
    dots = in_view.map(town => Plot { left: -5, right: 5, top: -5, bottom: 5 }.moved(town.at))
    labels = history.place(frame, in_view, dots)
    held = labels.filter(label => has_just_changed(film, label.name))
    for town in in_view {
      if has_just_changed(film, town.name) {
        before = side_of(film[frame - 1], town.name)
        kept = Town { ..town, sides: Side.all.filter(side => side == before) }
        now = side_of(labels, town.name)
        expect now == before or (now is none and not has_room(kept, dots, held))
      } else {
        expect side_of(labels, town.name) is not none or not has_room(town, dots, labels)
      }
    }

    film.push(labels)
  }
}
