import ./samples { Plan, date_line, trip_of }
import ./story { Story }

test "the globe turns the short way across the date line, with no jumps" {
  story = Story(trip_of(date_line))
  routes = Routes(story)
  path = aims(routes, pacing.pace(story.events, routes, none).instants)
  for i in 1..path.size { expect (path[i].east - path[i - 1].east).abs() < 3 }
  expect (path[opening_frames].east - 174.76).abs() < 0.01
  expect (path[path.size - 1].east - (360 - 157.86)).abs() < 0.01
}

test "whoever is moving comes into view, even in the shortest film" (plan: Plan, is_rushed: Bool) {
  story = Story(trip_of(plan.text()))
  routes = Routes(story)
  reel = pacing.pace(story.events, routes, if is_rushed { story.events.size + 6 } else { none })
  path = aims(routes, reel.instants)
  for i in 1..reel.cues.size {
    var moving = 0, seen = 0
    for frame in reel.cues[i - 1]..reel.cues[i] {
      now = reel.instants[frame]
      mover = if routes.her.whereabouts(now) is :heading_to(_) { routes.her } else { routes.card }
      if mover.whereabouts(now) is not :heading_to(_) { continue }
      moving += 1
      if path[frame].view().locate(mover.position(now)) is not none { seen += 1 }
    }

    expect 2 * seen >= moving
  }
}
