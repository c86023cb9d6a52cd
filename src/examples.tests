// Plays the globe's SVG for the trips in examples/, and looks for what each is there to show.
import ./atlas { strokes_of }
import ./flipbook { Pixel }
import ./frame_checks { check_frame }
import ./journeys { her_halts }
import ./screening { Film }
import ./viewer { Figure, Still, name_mark }

const italy: [u8] = embed "../examples/italy.txt"
const spain: [u8] = embed "../examples/spain.txt"
const overland: [u8] = embed "../examples/overland.txt"
const samoa: [u8] = embed "../examples/samoa.txt"

fn Film.frames_of_hop(self, to: Int) -> List<Int> {
  halts = her_halts(@footage.story)
  List
    .filled_by(@book.frames, frame => frame)
    .filter(frame => halts[to - 1].until <= @footage.reel.instants[frame] <= halts[to].from)
}

fn dot_of(still: Still, name: Str) -> Pixel {
  still.positions(">{name}</text>").first() else panic("{name} is named")
}

test "in Italy each of her hops is at least 40 pixels long, and the film ends on all seven towns" {
  set_time_limit(120s)
  film = Film(italy.utf8_lossy(), is_rushed: false)
  halts = her_halts(film.footage.story)
  for to in 1..halts.size {
    for frame in film.frames_of_hop(to) {
      atlas = film.atlas(frame)
      expect (atlas.pixel(halts[to].site()) - atlas.pixel(halts[to - 1].site())).length() >= 40
      if frame % 5 == 0 { check_frame(film, frame) }
    }
  }

  check_frame(film, film.footage.last_frame())
  still = film.still(film.footage.last_frame())
  expect still.names().size == 7
  expect (dot_of(still, "London") - dot_of(still, "Rome")).length() >= 400
}

test "Spain's close-ups show nothing of New Zealand, and it ends on the whole globe" {
  set_time_limit(120s)
  film = Film(spain.utf8_lossy(), is_rushed: false)
  for to in 2..7 {
    frame = film.frames_of_hop(to)[9]
    check_frame(film, frame)
    expect film.atlas(frame).times == 20 and not film.still(frame).names().has("Wellington")
    expect film.still(frame).lines["land"].size == 1  // This is Iberia.
  }

  last = film.footage.last_frame()
  unmagnified = Film(spain.utf8_lossy(), is_rushed: false, limit: 1).still(last)
  expect film.still(last).lines == unmagnified.lines

  // Sprites are in the order that they first appear, which isn't the same.
  figures = film.still(last).figures
  expect figures.size == unmagnified.figures.size
  expect unmagnified.figures.all(figure => figures.has(figure))
}

test "in Spain no name changes more than twice in a second, and the ending keeps its names" {
  set_time_limit(120s)
  film = Film(spain.utf8_lossy(), is_rushed: false)
  expect film.careers.size == 8
  for _, career in film.careers {
    changes = List
      .filled_by(film.footage.last_two_seconds(), frame => frame)
      .filter(frame => career.changes_in(frame))
    for i in 2..changes.size { expect changes[i] - changes[i - 2] > 25 }
  }

  named = film.still(film.footage.last_frame()).names()
  expect ["Burgos", "Madrid", "Valladolid"].all(name => named.has(name))
}

test "between the Samoas, her hop crosses the date line in close-up" {
  film = Film(samoa.utf8_lossy(), is_rushed: false)
  frames = film.frames_of_hop(1)
  sides = [frames[0], frames[frames.size - 1]].map(frame => {
    still = film.still(frame)
    her = still.positions("'#traveler'")[0]
    crossing = strokes_of(still.lines["date-line"])
        .first_where(stroke => (stroke.start.y < her.y) != (stroke.end.y < her.y))
      else panic("the date line passes her")
    (her.x - crossing.start.x).sign()
  })

  expect sides == [-1, 1] and frames.all(frame => film.atlas(frame).times > 5)
}

fn all_but_names(still: Still) -> List<Figure> {
  still.figures.filter(figure => not figure.source.starts_with(name_mark))
}

test "the last frame of thirty stops has all of both trails that's on the near side" {
  set_time_limit(120s)
  film = Film(overland.utf8_lossy(), is_rushed: each(true, false))
  last = film.footage.last_frame()
  check_frame(film, last)
  still = film.still(last)
  expect still.positions("'#town'").size == 31
  expect still.lines["her-trail"].size == 29 and still.lines["card-trail"].size == 30
  expect film.still(film.footage.last_two_seconds()) == still

  // The map has stopped a frame before the last two seconds, which choose their names afresh.
  before = film.still(film.footage.last_two_seconds() - 1)
  expect before.lines == still.lines and all_but_names(before) == all_but_names(still)

  named = still.names()
  expect named.size >= 24 and named.has("Tokyo")
}
