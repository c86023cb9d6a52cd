import ./footage { length_of }
import ./samples { Plan, Spot, date_line, trip_of }
import ./story { Story }

fn aims(events: [Event], routes: Routes, reel: Reel) -> List<Aim> {
  follow(targets(events, routes, reel))
}

test "the globe turns the short way across the date line, with no jumps" {
  story = Story(trip_of(date_line))
  routes = Routes(story)
  path = aims(story.events, routes, pacing.pace(story.events, routes, none))
  for i in 1..path.size { expect (path[i].east - path[i - 1].east).abs() < 3 }
  expect (path[opening_frames].east - 174.76).abs() < 0.01
  expect (path[path.size - 1].east - (360 - 157.86)).abs() < 0.01
}

// The globe turns away for the other one's events, so a second on either side of those is left out.
// If both are moving, only the one whose events start and end the gap is looked for.
test "whoever is moving comes into view, even in the shortest film" (plan: Plan, is_rushed: Bool) {
  story = Story(trip_of(plan.text()))
  routes = Routes(story)
  reel = pacing.pace(story.events, routes, length_of(story, if is_rushed { 0 } else { none }))
  path = aims(story.events, routes, reel)
  is_her = each(true, false)
  (mover, other) = if is_her { (routes.her, routes.card) } else { (routes.card, routes.her) }
  for i in 1..reel.cues.size {
    others_events = [i - 1, i].filter(end => story.events[end].what.is_hers() != is_her)
    var moving = 0, seen = 0
    for frame in reel.cues[i - 1]..reel.cues[i] {
      now = reel.instants[frame]
      is_called_away = others_events.any(end => {
        (reel.cues[end] - frame).abs() < 25 or other.whereabouts(now) is :heading_to(_)
      })

      if is_called_away or mover.whereabouts(now) is not :heading_to(_) { continue }
      moving += 1
      if path[frame].view().locate(mover.position(now)) is not none { seen += 1 }
    }

    expect 2 * seen >= moving
  }
}

// Returns the view that the globe settles on after the first event, if the calendar then stands at
// this instant.
fn settled_view(story: Story, now: Instant) -> View {
  reel = Reel { instants: List.filled(opening_frames + 1, now), cues: [0] }
  aims(story.events[..1], Routes(story), reel)[opening_frames].view()
}

fn check_view_at_posting(hers: Spot, senders: Spot) {
  text = date_line
    .replace("-36.85 174.76", "{hers.north} {hers.east}")
    .replace("-33.87 151.21", "{senders.north} {senders.east}")
  story = Story(trip_of(text))
  view = settled_view(story, story.trip.postcard.posted.instant)
  expect view.locate(hers.point()) is not none
  if sphere.degrees_between(hers.point(), senders.point()) < 90.001 {
    expect view.locate(senders.point()) is not none
  }
}

test "she is in view, and so is a card within a quarter turn of her" (hers: Spot, senders: Spot) {
  check_view_at_posting(hers, senders)
}

test "she is in view when the card is across a pole, or on the opposite side of the world" {
  check_view_at_posting(Spot { north: 60, east: 0 }, Spot { north: each(35, -60), east: 180 })
}

test "from the opposite side of the world, the globe follows the card once only that is moving" {
  story = Story(trip_of(date_line.replace("-33.87 151.21", "36.85 -5.24")))
  routes = Routes(story)
  now = story.trip.postcard.posted.instant + 1
  expect settled_view(story, now).locate(routes.card.position(now)) is not none
}
