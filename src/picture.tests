// Plays the globe's SVG, and compares it with an atlas and with the story.
import ./atlas { Site, coasts, is_land, strokes_of, touches }
import ./earth { Earth }
import ./flipbook { Pixel }
import ./frame_checks { check_frame }
import ./journeys { card_halts, her_halts }
import ./samples {
  Ramble, ShortPlan, Spot, Stay, Tour, date_line, grand_tour, is_filled, itinerary_of,
}
import ./screening { Film }
import ./viewer { Figure, Still, name_mark }
import ./zoom { Limit }

test "every trail, marker and town is where the story puts it, and no other is drawn" (
  plan: ShortPlan,
  start: u8,
) {
  set_time_limit(120s)
  film = Film(plan.text())
  for frame in Int(start) % 53..film.book.frames by 53 { check_frame(film, frame) }
}

type ShortRamble = Ramble where it.stops <= 4

test "so it is in close-ups, with legs of every size" (
  ramble: ShortRamble,
  limit: Limit,
  start: u8,
) {
  set_time_limit(120s)
  film = Film(ramble.text(), limit: limit)
  for frame in Int(start) % 29..film.book.frames by 29 { check_frame(film, frame) }
}

test "that holds at each event, and in the frames on either side of it" {
  film = Film(date_line.replace("4d", "3d").replace("5d", each("1h", "5d", "20d")))
  for cue in film.footage.reel.cues {
    for frame in cue - 1..=cue + 1 { check_frame(film, frame) }
  }
}

test "until the closing view, each trail has just its latest 16 legs and their towns" {
  set_time_limit(120s)
  film = Film(grand_tour())
  for cue in film.footage.reel.cues.last_items(18) { check_frame(film, cue + 9) }
}

fn all_but_names(still: Still) -> List<Figure> {
  still.figures.filter(figure => not figure.source.starts_with(name_mark))
}

const overland: [u8] = embed "../examples/overland.txt"

test "the last frame of thirty stops has all of both trails that's on the near side" {
  set_time_limit(120s)
  film = Film(overland.utf8_lossy(), is_rushed: each(true, false))
  last = film.footage.last_frame()
  check_frame(film, last)
  still = film.still(last)
  expect still.positions("'#town'").size == 31
  expect still.lines["her-trail"].size == 29 and still.lines["card-trail"].size == 30
  expect film.still(film.footage.last_two_seconds()) == still

  // The map has stopped a frame before the last two seconds, which choose their names afresh.
  before = film.still(film.footage.last_two_seconds() - 1)
  expect before.lines == still.lines and all_but_names(before) == all_but_names(still)

  named = still.names()
  expect named.size >= 24 and named.has("Tokyo")
}

// These have just too many legs for a trail to show before the closing view.
type LongTour = Tour where 17 <= it.stops <= 20

test "so has that of any long trip, wherever the card catches her" (tour: LongTour) {
  set_time_limit(120s)
  film = Film(tour.text())
  check_frame(film, film.footage.last_frame())
}

type CrowdedTour = Tour where 5 <= it.stops <= 10 and 2 <= it.reach <= 8

test "however crowded the last frame is, it names her last stop" (tour: CrowdedTour) {
  set_time_limit(120s)
  film = Film(tour.text(), limit: 1)
  for frame in [film.footage.last_two_seconds(), film.footage.last_frame()] {
    check_frame(film, frame)
  }
}

test "a place that has a new name at each visit ends with one dot, and its latest name" {
  tour = Tour { middle: Spot { north: 0, east: 0 }, reach: 0, stops: 17, caught_at: 1, seed: 0 }
  film = Film(tour.text())
  last = film.footage.last_frame()
  check_frame(film, last)
  expect film.still(last).names() == ["Town 17"]
}

// She zigzags along the equator, and gets the card in Port 4.
fn once_round() -> Text {
  stays = List.filled_by(20, i => Stay {
    name: "Port {i + 1}",
    at: "{i % 2 * 20 - 10} {(17 * i + 180) % 360 - 180}",
    mail: if i == 3 { 24 } else { 72 },
    arrive: 72 * i,
    leave: if i < 19 { 72 * i + 48 } else { none },
  })

  itinerary_of("45 -10", 21, stays)
}

test "a trip round the world ends with her last stop, and only the legs that the card was mailed" {
  set_time_limit(120s)
  film = Film(once_round(), is_rushed: false)
  last = film.footage.last_frame()
  expect card_halts(film.footage.story).last()?.name == "Port 4"
  check_frame(film, last)
  still = film.still(last)
  expect still.names().has("Port 20")
  expect still.positions("'#town'").size
    >= film.still(film.footage.closing_view() - 1).positions("'#town'").size
}

test "as the globe turns to the closing view, the whole trails stop at the rim" {
  set_time_limit(120s)
  tour = Tour {
    middle: Spot { north: 50, east: 170 },
    reach: 70,
    stops: 20,
    caught_at: 19,
    seed: 0,
  }

  film = Film(tour.text())
  (start, end) = (film.footage.closing_view(), film.footage.last_two_seconds())
  for frame in [film.footage.last_event(), start - 1] { check_frame(film, frame) }
  for frame in start..=end by 15 { check_frame(film, frame) }
  expect film.still(start).positions("'#town'").size < 21
  expect film.still(end).positions("'#town'").size == 21
}

test "a ripple spreads from the place of each event, in its owner's color" {
  film = Film(date_line.replace("4d", "3d").replace("5d", each("1h", "20d")))
  trip = film.footage.story.trip
  for i, event in film.footage.story.events {
    (owner, place) = match event.what {
      :arrives(stop) | :leaves(stop) => ("her", trip.stops[stop].place)
      :posted => ("card", trip.postcard.place)
      :forwarded(stop) | :waits(stop) | :delivered(stop) | :unclaimed(stop) =>
        ("card", trip.stops[stop].place)
    }

    frame = film.footage.reel.cues[i] + 12
    ripples = film.still(frame).positions("'ripple {owner}'")
    expect film.atlas(frame).flaw_in_markers(ripples, [Site.under(place.point())]) is none
  }
}

fn Film.check_land(self, every_nth: Int) {
  outlines = coasts()
  for frame in 0..@book.frames by every_nth {
    (atlas, loops) = (@atlas(frame), @still(frame).lines["land"])
    expect loops.all(corners => corners.first() == corners.last())  // Or the coast has a gap.
    edges = strokes_of(loops)
    for corner in outlines.flat_map(corners => corners.filter(site => atlas.clearance(site) > 0)) {
      expect touches(edges, atlas.pixel(corner))
    }

    for north in -85..90 by 10 {
      for east in -180..180 by 12 {
        site = Site.from_degrees(F64(north), F64(east) + 0.05)
        if atlas.clearance(site) > 0 and not touches(edges, atlas.pixel(site)) {
          expect is_filled(loops, atlas.pixel(site)) == is_land(outlines, site)
        }
      }
    }
  }
}

test "the land turns with the towns, and the far side's doesn't show through the sea" {
  set_time_limit(120s)
  Film(grand_tour()).check_land(83)
}

// A line every 30 degrees, each way.
fn grid_lines() -> List<List<Site>> {
  var lines = List<List<Site>>()
  for east in 0..360 by 30 {
    lines.push(List.filled_by(91, step => Site.from_degrees(F64(2 * step - 90), F64(east))))
  }

  for north in -60..=60 by 30 {
    lines.push(List.filled_by(721, step => Site.from_degrees(F64(north), F64(step) / 2)))
  }

  lines
}

fn Film.check_grid(self, every_nth: Int) {
  corners = Earth().date_line
  stretches = List.filled_by(corners.size - 1, i => {
    List.filled_by(4, step => Site.under(corners[i].mix(corners[i + 1], F64(step) / 3)))
  })

  for frame in 0..@book.frames by every_nth {
    (still, atlas) = (@still(frame), @atlas(frame))
    expect atlas.flaw_in_lines(still.lines["grid"], grid_lines()) is none
    expect atlas.flaw_in_lines(still.lines["date-line"], stretches) is none
  }
}

test "the grid and the date line turn with the towns, and stop at the rim" {
  set_time_limit(120s)
  Film(grand_tour()).check_grid(83)
}

test "in a close-up, they and the land have the towns' scale" {
  set_time_limit(120s)
  middle =
    each(Spot { north: 60, east: 30 }, Spot { north: 65, east: -169 }, Spot { north: 30, east: 32 })
  film = Film(Tour { middle, reach: 1, stops: 2, caught_at: 2, seed: 0 }.text(), limit: 30)
  expect film.atlas(film.footage.last_frame()).times == 30
  film.check_grid(7)
  film.check_land(7)
}

const italy: [u8] = embed "../examples/italy.txt"
const spain: [u8] = embed "../examples/spain.txt"
const samoa: [u8] = embed "../examples/samoa.txt"

fn Film.frames_of_hop(self, to: Int) -> List<Int> {
  halts = her_halts(@footage.story)
  List
    .filled_by(@book.frames, frame => frame)
    .filter(frame => halts[to - 1].until <= @footage.reel.instants[frame] <= halts[to].from)
}

fn dot_of(still: Still, name: Str) -> Pixel {
  still.positions(">{name}</text>").first() else panic("{name} is named")
}

test "in Italy each of her hops is at least 40 pixels long, and the film ends on all seven towns" {
  set_time_limit(120s)
  film = Film(italy.utf8_lossy(), is_rushed: false)
  halts = her_halts(film.footage.story)
  for to in 1..halts.size {
    for frame in film.frames_of_hop(to) {
      atlas = film.atlas(frame)
      expect (atlas.pixel(halts[to].site()) - atlas.pixel(halts[to - 1].site())).length() >= 40
      if frame % 5 == 0 { check_frame(film, frame) }
    }
  }

  check_frame(film, film.footage.last_frame())
  still = film.still(film.footage.last_frame())
  expect still.names().size == 7
  expect (dot_of(still, "London") - dot_of(still, "Rome")).length() >= 400
}

test "Spain's close-ups show nothing of New Zealand, and it ends on the whole globe" {
  set_time_limit(120s)
  film = Film(spain.utf8_lossy(), is_rushed: false)
  for to in 2..7 {
    frame = film.frames_of_hop(to)[9]
    check_frame(film, frame)
    expect film.atlas(frame).times == 20 and not film.still(frame).names().has("Wellington")
    expect film.still(frame).lines["land"].size == 1  // This is Iberia.
  }

  last = film.footage.last_frame()
  unmagnified = Film(spain.utf8_lossy(), is_rushed: false, limit: 1).still(last)
  expect film.still(last).lines == unmagnified.lines

  // Sprites are in the order that they first appear, which isn't the same.
  figures = film.still(last).figures
  expect figures.size == unmagnified.figures.size
  expect unmagnified.figures.all(figure => figures.has(figure))
}

fn Film.check_names_are_steady(self) {
  for _, career in @careers {
    for frame in 0..@footage.last_two_seconds() {
      takes_a_side = career.changes_in(frame) and career.ways[frame] is not none
      expect not (takes_a_side and career.has_just_changed(frame))
    }
  }
}

test "for a second after a name changes it can only go, however the map moves" (
  ramble: ShortRamble,
  limit: Limit,
) {
  set_time_limit(120s)
  Film(ramble.text(), limit: limit).check_names_are_steady()
}

test "so it is among crowded towns" (tour: CrowdedTour, limit: Limit) {
  set_time_limit(120s)
  Film(tour.text(), limit: limit).check_names_are_steady()
}

test "in Spain no name changes more than twice in a second, and the ending keeps its names" {
  set_time_limit(120s)
  film = Film(spain.utf8_lossy(), is_rushed: false)
  expect film.careers.size == 8
  for _, career in film.careers {
    changes = List
      .filled_by(film.footage.last_two_seconds(), frame => frame)
      .filter(frame => career.changes_in(frame))
    for i in 2..changes.size { expect changes[i] - changes[i - 2] > 25 }
  }

  named = film.still(film.footage.last_frame()).names()
  expect ["Burgos", "Madrid", "Valladolid"].all(name => named.has(name))
}

test "between the Samoas, her hop crosses the date line in close-up" {
  film = Film(samoa.utf8_lossy(), is_rushed: false)
  frames = film.frames_of_hop(1)
  sides = [frames[0], frames[frames.size - 1]].map(frame => {
    still = film.still(frame)
    her = still.positions("'#traveler'")[0]
    crossing = strokes_of(still.lines["date-line"])
        .first_where(stroke => (stroke.start.y < her.y) != (stroke.end.y < her.y))
      else panic("the date line passes her")
    (her.x - crossing.start.x).sign()
  })

  expect sides == [-1, 1] and frames.all(frame => film.atlas(frame).times > 5)
}
