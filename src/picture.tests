// Plays the globe's SVG, and compares it with an atlas and with the story.
import vectors { vec2 }
import ./atlas { Atlas, Site }
import ./camera
import ./globe
import ./places { Place }
import ./samples { Plan, Town, Visit, date_line, trip_of }
import ./scene { Scene }
import ./sphere
import ./story { Story }
import ./viewer { Still, quoted_after }

// A time that she or the card spends in one place.
data Halt { name: Text, place: Place, from: Int, until: Int }

const forever_after = Int.max_value()

fn her_halts(story: Story) -> List<Halt> {
  story.trip.stops.map(stop => Halt {
    name: stop.name,
    place: stop.place,
    from: stop.arrive.instant,
    until: if stop.leave is some(leave) { leave.instant } else { forever_after },
  })
}

fn card_halts(story: Story) -> List<Halt> {
  card = story.trip.postcard
  posted = card.posted.instant
  var halts: List<Halt> = [Halt { name: card.name, place: card.place, from: posted, until: posted }]
  for i, landed in story.chase.landings {
    stop = story.trip.stops[i]
    halts.push(Halt { name: stop.name, place: stop.place, from: landed, until: landed })
  }

  halts[halts.size - 1].until = forever_after
  halts
}

fn Halt.site(self) -> Site { Site.under(@place.point()) }

// Returns sites along the way from one halt to the next, as far as it has been traveled.
fn way_between(start: Halt, end: Halt, now: Int) -> List<Site> {
  arc = sphere.shortest_arc(start.place.point(), end.place.point())
  degrees = arc.degrees * F64(min(now, end.from) - start.until) / F64(end.from - start.until)
  List.filled_by(91, step => Site.under(arc.after(degrees * F64(step) / 90)))
}

// All that a frame has of one journey. `marker` has at most one site.
data Progress { marker: List<Site>, trail: List<List<Site>>, towns: List<Halt> }

fn progress(halts: [Halt], now: Int) -> Progress {
  var marker = List<Site>(), towns = List<Halt>(), trail = List<List<Site>>()
  for i, halt in halts {
    if halt.from <= now {
      towns.push(halt)
      if now <= halt.until { marker.push(halt.site()) }
    } else if i > 0 and halts[i - 1].until < now {
      towns.push(halt)
      marker.extend(way_between(halts[i - 1], halt, now).last_items(1))
    }
  }

  latest = towns.last_items(17)
  for i in 1..latest.size {
    if latest[i - 1].place != latest[i].place {
      trail.push(way_between(latest[i - 1], latest[i], now))
    }
  }

  Progress { marker, trail, towns: latest }
}

data Film { scene: Scene, svg: Text }

// Draws the shortest film that the story allows.
fn Film.new(text: Str) -> Film {
  story = Story(trip_of(text))
  scene = Scene(story, story.events.size + 6)
  Film { scene, svg: globe.draw(scene).text() }
}

fn Film.still(self, frame: Int) -> Still { Still(@svg, @scene.book, frame) }

// The atlas faces where the camera aims, and fills the sea's disk.
fn Film.atlas(self, frame: Int) -> Atlas {
  aim = camera.aims(@scene.routes, @scene.reel.instants)[frame]
  sea = @svg.cut_text("class='sea'").1 else panic("there's a sea")
  [some(x), some(y), some(radius)] = ["cx='", "cy='", "r='"].map(
    label => (try quoted_after(sea, label)).to_float()
  ) else panic("the sea is a circle")
  Atlas { over: Site.from_degrees(aim.north, aim.east), middle: vec2(x, y), radius }
}

fn Film.check_journeys(self, frame: Int) {
  (still, atlas) = (@still(frame), @atlas(frame))
  now = @scene.reel.instants[frame]
  her = progress(her_halts(@scene.story), now)
  card = progress(card_halts(@scene.story), now)
  expect atlas.flaw_in_lines(still.lines["her-trail"], her.trail) is none
  expect atlas.flaw_in_lines(still.lines["card-trail"], card.trail) is none

  expect atlas.flaw_in_markers(still.positions("'#traveler'"), her.marker) is none
  if @scene.story.chase.delivered is some(delivered) and delivered <= now {
    expect still.positions("'#card-in-hand'") == still.positions("'#traveler'")
    expect still.positions("'#card'").is_empty()
  } else {
    expect atlas.flaw_in_markers(still.positions("'#card'"), card.marker) is none
    expect still.positions("'#card-in-hand'").is_empty()
  }

  var towns = List<Halt>()
  for town in her.towns + card.towns {
    if not towns.any(other => other.place == town.place) { towns.push(town) }
  }

  expect atlas.flaw_in_markers(still.positions("'#town'"), towns.map(town => town.site())) is none
  for label in still.find("<text class='town") {
    named = towns.filter(town => label.words() == [town.name])
    expect atlas.flaw_in_markers([label.at], named.map(town => town.site())) is none
  }
}

type ShortPlan = Plan where it.later.size <= 3

test "every trail, marker and town is where the story puts it, and no other is drawn" (
  plan: ShortPlan,
  start: u8,
) {
  set_time_limit(120s)
  film = Film(plan.text())
  for frame in Int(start) % 53..film.scene.book.frames by 53 { film.check_journeys(frame) }
}

test "that holds at each event, and in the frames on either side of it" {
  film = Film(date_line.replace("4d", "3d").replace("5d", each("1h", "5d", "20d")))
  for cue in film.scene.reel.cues {
    for frame in cue - 1..=cue + 1 { film.check_journeys(frame) }
  }
}
