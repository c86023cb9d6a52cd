import ./footage { scene_of }
import ./samples { date_line, trip_through }
import ./viewer { quoted_after }

fn names_at_end(text: Str) -> List<Text> {
  scene = scene_of(text)
  var history = History()
  town_names(scene, scene.book.frames - 1, edit history)
    .map(label => label.picture.text().cut('>').1 else "")
    .map(rest => rest.trim_suffix("</text>"))
}

expect names_at_end(date_line) == ["Honolulu", "Auckland", "Sydney"]

test "a town on the far side has no name" {
  expect names_at_end(date_line.replace("-33.87 151.21", "-26.2 28")) == ["Honolulu", "Auckland"]
}

test "where names would overlap, the latest towns keep theirs" {
  crowded =
    date_line.replace("-33.87 151.21", "21.3 -157.8").replace("-36.85 174.76", "21.4 -157.7")
  expect names_at_end(crowded) == ["Honolulu", "Auckland", "Sydney"]

  // Town 1 is the latest on the card's trail, and there's no room above, where she stands.
  huddle = trip_through(List.filled_by(10, i => "0 0.00{i}"))
  expect names_at_end(huddle) == ["Town 9", "Town 1", "Town 8"]
}

test "a long name that's crowded out to the left stays on the paper" {
  name = "Llanfair".repeat(9)
  crowded = date_line.replace("-33.87 151.21", "-36.8 174.7").replace("Sydney", name)
  scene = scene_of(crowded.replace("-157.86", "-100"))  // This turns the town off the left rim.
  var history = History()
  drawn = List
    .filled_by(scene.book.frames, frame => town_names(scene, frame, edit history))
    .flat_map(all => all.filter(label => label.picture.text().contains(name)))
  on_the_left = drawn.filter(label => label.picture.text().contains("town end"))
  expect on_the_left.size > 0
  for label in on_the_left {
    end = quoted_after(label.picture.text(), " x='")?.to_float() else panic("a name has an x")
    expect label.at.x + end - 220 > 10
  }
}
