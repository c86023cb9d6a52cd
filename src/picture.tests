// Plays the globe's SVG for trips of many kinds, and checks that its frames tell the story.
import ./atlas { Site }
import ./frame_checks { check_frame }
import ./journeys { card_halts }
import ./samples {
  CrowdedTour, ShortPlan, ShortRamble, Spot, Stay, Tour, date_line, grand_tour, itinerary_of,
}
import ./screening { Film }
import ./zoom { Limit }

test "every trail, marker and town is where the story puts it, and no other is drawn" (
  plan: ShortPlan,
  start: u8,
) {
  set_time_limit(120s)
  film = Film(plan.text())
  for frame in Int(start) % 53..film.book.frames by 53 { check_frame(film, frame) }
}

test "in close-ups with legs of every size, each frame has just what the story puts there" (
  ramble: ShortRamble,
  limit: Limit,
  start: u8,
) {
  set_time_limit(120s)
  film = Film(ramble.text(), limit: limit)
  for frame in Int(start) % 29..film.book.frames by 29 { check_frame(film, frame) }
}

test "at each event and on either side of it, a frame has just what the story puts there" {
  film = Film(date_line.replace("4d", "3d").replace("5d", each("1h", "5d", "20d")))
  for cue in film.footage.reel.cues {
    for frame in cue - 1..=cue + 1 { check_frame(film, frame) }
  }
}

test "until the closing view, each trail has just its latest 16 legs and their towns" {
  set_time_limit(120s)
  film = Film(grand_tour())
  for cue in film.footage.reel.cues.last_items(18) { check_frame(film, cue + 9) }
}

// These have just too many legs for a trail to show before the closing view.
type LongTour = Tour where 17 <= it.stops <= 20

test "a long trip's last frame has both whole trails, wherever the card catches her" (
  tour: LongTour,
) {
  set_time_limit(120s)
  film = Film(tour.text())
  check_frame(film, film.footage.last_frame())
}

test "however crowded the last frame is, it names her last stop" (tour: CrowdedTour) {
  set_time_limit(120s)
  film = Film(tour.text(), limit: 1)
  for frame in [film.footage.last_two_seconds(), film.footage.last_frame()] {
    check_frame(film, frame)
  }
}

test "a place that has a new name at each visit ends with one dot, and its latest name" {
  tour = Tour { middle: Spot { north: 0, east: 0 }, reach: 0, stops: 17, caught_at: 1, seed: 0 }
  film = Film(tour.text())
  last = film.footage.last_frame()
  check_frame(film, last)
  expect film.still(last).names() == ["Town 17"]
}

// She zigzags along the equator, and gets the card in Port 4.
fn once_round() -> Text {
  stays = List.filled_by(20, i => Stay {
    name: "Port {i + 1}",
    at: "{i % 2 * 20 - 10} {(17 * i + 180) % 360 - 180}",
    mail: if i == 3 { 24 } else { 72 },
    arrive: 72 * i,
    leave: if i < 19 { 72 * i + 48 } else { none },
  })

  itinerary_of("45 -10", 21, stays)
}

test "a trip round the world ends with her last stop, and only the legs that the card was mailed" {
  set_time_limit(120s)
  film = Film(once_round(), is_rushed: false)
  last = film.footage.last_frame()
  expect card_halts(film.footage.story).last()?.name == "Port 4"
  check_frame(film, last)
  still = film.still(last)
  expect still.names().has("Port 20")
  expect still.positions("'#town'").size
    >= film.still(film.footage.closing_view() - 1).positions("'#town'").size
}

test "as the globe turns to the closing view, the whole trails stop at the rim" {
  set_time_limit(120s)
  tour = Tour {
    middle: Spot { north: 50, east: 170 },
    reach: 70,
    stops: 20,
    caught_at: 19,
    seed: 0,
  }

  film = Film(tour.text())
  (start, end) = (film.footage.closing_view(), film.footage.last_two_seconds())
  for frame in [film.footage.last_event(), start - 1] { check_frame(film, frame) }
  for frame in start..=end by 15 { check_frame(film, frame) }
  expect film.still(start).positions("'#town'").size < 21
  expect film.still(end).positions("'#town'").size == 21
}

test "a ripple spreads from the place of each event, in its owner's color" {
  film = Film(date_line.replace("4d", "3d").replace("5d", each("1h", "20d")))
  trip = film.footage.story.trip
  for i, event in film.footage.story.events {
    (owner, place) = match event.what {
      :arrives(stop) | :leaves(stop) => ("her", trip.stops[stop].place)
      :posted => ("card", trip.postcard.place)
      :forwarded(stop) | :waits(stop) | :delivered(stop) | :unclaimed(stop) =>
        ("card", trip.stops[stop].place)
    }

    frame = film.footage.reel.cues[i] + 12
    ripples = film.still(frame).positions("'ripple {owner}'")
    expect film.atlas(frame).flaw_in_markers(ripples, [Site.under(place.point())]) is none
  }
}
