import ./footage { scene_of }
import ./samples { Plan, Town, Visit, date_line, trip_of }
import ./story { Story }
import ./viewer { Still }

fn film_of(text: Str) -> Text { draw(Scene(Story(trip_of(text)), 13)) }

test "the film has every part" {
  svg = film_of(date_line)
  parts = ["title", "land", "her-trail", "card-trail", "today", "entry", "postmark", "playhead"]
  expect parts.filter(class => not svg.contains("class='{class}")).is_empty()
}

test "a name can't add markup, or a character that XML forbids" {
  name = "</text><script>&\u{1}"
  svg = film_of(date_line.replace("Honolulu", name))
  expect not svg.contains("<script") and not svg.contains("\u{1}")
  expect svg.contains(">Yesterday in &lt;/text&gt;&lt;script&gt;&amp;\u{fffd}</title>")
}

test "a trip is drawn between any two awkward places, or from one to itself" {
  set_time_limit(120s)
  first = Visit { town: each(Town.all), travel: 0, stay: 0, mail: 1 }
  second = Visit { ..first, town: each(Town.all) }
  plan = Plan { sender: second.town, posted: 0, first, later: [second], stays_on: false }
  svg = film_of(plan.text())
  expect svg.contains("UNCLAIMED") and not svg.contains("NaN")
}

fn without_animations(svg: Str) -> Text {
  pieces = svg.split_text("<animate").list()
  pieces[0] + pieces[1..].map(piece => piece.cut('>').1 else panic("a tag has an end")).join("")
}

test "a viewer that can't animate shows the last frame, and one that can't draw has the log" {
  scene = scene_of(date_line, spare_seconds: 0)
  svg = draw(scene)
  expect Still(without_animations(svg), scene.book, 0)
    == Still(svg, scene.book, scene.book.frames - 1)
  expect svg.contains("<desc>{scene.story.log()}</desc>")
}

// The tests that play a film back take this and the next for granted.
test "land is filled by the even-odd rule, lines aren't filled, and each marker has a drawing" {
  svg = film_of(date_line)
  styles = Map.of(svg.cut_text("</style>").0.lines(), line => (copy line.cut(' ').0, copy line))
  expect styles[".land"].contains("fill-rule: evenodd")
  for class in [".grid", ".date-line", ".her-trail", ".card-trail", ".scale-bar", ".playhead"] {
    expect styles[class].contains("fill: none; stroke: #")
  }

  for rest in svg.split_text("href='#").list()[1..] {
    expect svg.count(" id='{rest.cut('\'').0}'") == 1
  }
}

test "the globe is painted from the sea up, with the markers on top" {
  svg = film_of(date_line).cut_text("</defs>").1.map(rest => copy rest) else panic("there are defs")
  layers = [
    "'sea'", "'land'", "'shade'", "'her-trail'", "'card-trail'", "'rim'", "'#town'", "'#traveler'",
  ]
  for i in 1..layers.size {
    (below, above) = svg.cut_text(layers[i])
    expect below.contains(layers[i - 1])
      and above is some(rest)
      and not rest.contains(layers[i - 1])
  }
}

const berlin: [u8] = embed "../examples/berlin.txt"

test "Berlin is crowded, but is named for the last two seconds, and in the still" {
  set_time_limit(120s)
  scene = scene_of(berlin.utf8_lossy())
  svg = draw(scene)
  frames = scene.book.frames
  stills = List.filled_by(50, i => Still(svg, scene.book, frames - 50 + i))
  for still in stills + [Still(without_animations(svg), scene.book, 0)] {
    named = still.labels().filter(label => label.words() == ["Berlin"])
    expect named.map(label => label.at) == [still.positions("'#traveler'")[0]]
  }
}
