// Compares a frame of the globe's SVG with the atlas, and with the model of the journeys.
import ./atlas { Atlas, Site }
import ./journeys { Journeys }
import ./name_checks { check_names }
import ./screening { Film }
import ./viewer { Still }

// Checks all that the story puts on the map. ground.tests has the land and the grid.
pub fn check_frame(film: Film, frame: Int) {
  (still, atlas) = (film.still(frame), film.atlas(frame))
  journeys = Journeys(film.footage, frame)
  check_journeys(still, atlas, journeys)
  check_names(film, frame, still, journeys)
  check_scale_bar(still, atlas)
  check_shading(still, atlas)
}

// These are the trails, the markers and the towns' dots.
fn check_journeys(still: Still, atlas: Atlas, journeys: Journeys) {
  expect atlas.flaw_in_lines(still.lines["her-trail"], journeys.her.trail) is none
  expect atlas.flaw_in_lines(still.lines["card-trail"], journeys.card.trail) is none

  expect atlas.flaw_in_markers(still.positions("'#traveler'"), journeys.her.marker) is none
  if journeys.is_card_in_hand {
    expect still.positions("'#card-in-hand'") == still.positions("'#traveler'")
    expect still.positions("'#card'").is_empty()
  } else {
    expect atlas.flaw_in_markers(still.positions("'#card'"), journeys.card.marker) is none
    expect still.positions("'#card-in-hand'").is_empty()
  }

  towns = journeys.towns().map(town => town.site())
  expect atlas.flaw_in_markers(still.positions("'#town'"), towns) is none
}

// A degree of latitude is 111.2 km.
fn check_scale_bar(still: Still, atlas: Atlas) {
  (lines, words) = (still.lines["scale-bar"], still.find("'scale'").flat_map(text => text.words()))
  if atlas.times < 2 {
    expect lines.is_empty() and words.is_empty()
    return
  }

  expect lines.size == 1 and words.size == 1
  kilometers = words[0].strip_suffix(" km")?.to_int() else panic("it's a number of kilometers")
  expect kilometers is 100 | 200 | 500 | 1000
  end = Site { ..atlas.over, north: atlas.over.north + (F64(kilometers) / 111.2).to_radians() }
  length = lines[0][3].x - lines[0][0].x
  expect length > 50 and (length / (atlas.pixel(end) - atlas.middle).length() - 1).abs() < 0.01
  expect lines[0].all(corner => (corner - atlas.middle).length() > atlas.radius + 20)
}

// A close-up has a rim in place of the whole globe's shading.
fn check_shading(still: Still, atlas: Atlas) {
  (shades, rims) = (still.positions("'shade'"), still.positions("'rim'"))
  (drawn, left_out) = if atlas.times > 1 { (rims, shades) } else { (shades, rims) }
  expect drawn == [atlas.middle] and left_out.is_empty()
}
