// A plain model of what a frame has of the two journeys. It works from the story's own times and
// places, and uses none of the code in routes.stet.
import ./atlas { Site }
import ./footage { Footage }
import ./places { Place }
import ./sphere
import ./story { Story }

// A time that she or the card spends in one place.
pub data Halt { name: Text, place: Place, from: Int, until: Int }

const forever_after = Int.max_value()

pub fn her_halts(story: Story) -> List<Halt> {
  story.trip.stops.map(stop => Halt {
    name: stop.name,
    place: stop.place,
    from: stop.arrive.instant,
    until: if stop.leave is some(leave) { leave.instant } else { forever_after },
  })
}

pub fn card_halts(story: Story) -> List<Halt> {
  card = story.trip.postcard
  posted = card.posted.instant
  var halts: List<Halt> = [Halt { name: card.name, place: card.place, from: posted, until: posted }]
  for i, landing in story.chase.landings {
    stop = story.trip.stops[i]
    halts.push(Halt {
      name: stop.name,
      place: stop.place,
      from: landing.at,
      until: landing.held_until,
    })
  }

  halts[halts.size - 1].until = forever_after
  halts
}

pub fn Halt.site(self) -> Site { Site.under(@place.point()) }

// Returns sites along the way from one halt to the next, as far as it has been traveled.
fn way_between(start: Halt, end: Halt, now: Int) -> List<Site> {
  arc = sphere.shortest_arc(start.place.point(), end.place.point())
  degrees = arc.degrees * F64(min(now, end.from) - start.until) / F64(end.from - start.until)
  List.filled_by(91, step => Site.under(arc.after(degrees * F64(step) / 90)))
}

// All that a frame has of one journey. `marker` has at most one site.
pub data Progress { marker: List<Site>, trail: List<List<Site>>, towns: List<Halt> }

fn progress(halts: [Halt], now: Int, is_whole: Bool) -> Progress {
  var marker = List<Site>(), towns = List<Halt>(), trail = List<List<Site>>()
  for i, halt in halts {
    if halt.from <= now {
      towns.push(halt)
      if now <= halt.until { marker.push(halt.site()) }
    } else if i > 0 and halts[i - 1].until < now {
      towns.push(halt)
      marker.extend(way_between(halts[i - 1], halt, now).last_items(1))
    }
  }

  latest = towns.last_items(if is_whole { towns.size } else { 17 })
  for i in 1..latest.size {
    if latest[i - 1].place != latest[i].place {
      trail.push(way_between(latest[i - 1], latest[i], now))
    }
  }

  Progress { marker, trail, towns: latest }
}

pub data Journeys { her: Progress, card: Progress, is_card_in_hand: Bool }

pub fn Journeys.new(footage: Footage, frame: Int) -> Journeys {
  (now, is_whole) = (footage.reel.instants[frame], frame >= footage.closing_view())
  Journeys {
    her: progress(her_halts(footage.story), now, is_whole),
    card: progress(card_halts(footage.story), now, is_whole),
    is_card_in_hand: footage.story.chase.delivered() is some(delivered) and delivered <= now,
  }
}

// A place with several names has the one that's nearest to the end of a trail, hers first.
pub fn Journeys.towns(self) -> List<Halt> {
  by_age = [@her.towns, @card.towns].flat_map(halts => {
    List.filled_by(halts.size, i => (halts.size - i, halts[i]))
  })

  var towns = List<Halt>()
  for (_, town) in by_age.sorted_by(((age, _)) => age) {
    if not towns.any(other => other.place == town.place) { towns.push(town) }
  }

  towns
}
