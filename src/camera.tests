import ./samples { Plan, Spot, date_line, trip_of }
import ./story { Story }

test "the globe turns the short way across the date line, with no jumps" {
  story = Story(trip_of(date_line))
  routes = Routes(story)
  path = aims(routes, pacing.pace(story.events, routes, none).instants)
  for i in 1..path.size { expect (path[i].east - path[i - 1].east).abs() < 3 }
  expect (path[opening_frames].east - 174.76).abs() < 0.01
  expect (path[path.size - 1].east - (360 - 157.86)).abs() < 0.01
}

test "whoever is moving comes into view, even in the shortest film" (plan: Plan, is_rushed: Bool) {
  story = Story(trip_of(plan.text()))
  routes = Routes(story)
  reel = pacing.pace(story.events, routes, if is_rushed { story.events.size + 6 } else { none })
  path = aims(routes, reel.instants)
  for i in 1..reel.cues.size {
    var moving = 0, seen = 0
    for frame in reel.cues[i - 1]..reel.cues[i] {
      now = reel.instants[frame]
      mover = if routes.her.whereabouts(now) is :heading_to(_) { routes.her } else { routes.card }
      if mover.whereabouts(now) is not :heading_to(_) { continue }
      moving += 1
      if path[frame].view().locate(mover.position(now)) is not none { seen += 1 }
    }

    expect 2 * seen >= moving
  }
}

// Returns the view that the globe settles on, if the calendar stands at this instant.
fn settled_view(routes: Routes, now: Instant) -> View {
  aims(routes, List.filled(opening_frames + 1, now))[opening_frames].view()
}

fn check_view_at_posting(hers: Spot, senders: Spot) {
  text = date_line
    .replace("-36.85 174.76", "{hers.north} {hers.east}")
    .replace("-33.87 151.21", "{senders.north} {senders.east}")
  story = Story(trip_of(text))
  view = settled_view(Routes(story), story.trip.postcard.posted.instant)
  expect view.locate(hers.point()) is not none
  if sphere.degrees_between(hers.point(), senders.point()) < 90.001 {
    expect view.locate(senders.point()) is not none
  }
}

test "she is in view, and so is a card within a quarter turn of her" (hers: Spot, senders: Spot) {
  check_view_at_posting(hers, senders)
}

test "that holds across a pole, and with the card on the opposite side of the world" {
  check_view_at_posting(Spot { north: 60, east: 0 }, Spot { north: each(35, -60), east: 180 })
}

test "from the opposite side of the world, it follows the card once only the card is moving" {
  story = Story(trip_of(date_line.replace("-33.87 151.21", "36.85 -5.24")))
  routes = Routes(story)
  now = story.trip.postcard.posted.instant + 1
  expect settled_view(routes, now).locate(routes.card.position(now)) is not none
}
