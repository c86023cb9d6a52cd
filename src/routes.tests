import ./samples { Plan, date_line, trip_of }

test "she is resting from the minute she arrives to the minute she leaves" {
  route = her_route(Story(trip_of(date_line)))
  auckland = route.waypoints[0]
  leave = auckland.leave else panic("she leaves Auckland")
  expect route.whereabouts(auckland.arrive - 1) == :not_started
  expect route.whereabouts(each(auckland.arrive, leave)) == :resting(0)
  expect route.whereabouts(each(leave + 1, route.waypoints[1].arrive - 1)) == :heading_to(1)
  expect route.whereabouts(clock.last_instant) == :gone
}

test "a third of the way through a flight, she has covered a third of it" {
  route = her_route(Story(trip_of(date_line)))
  here = route.position(route.waypoints[1].arrive - 350 * clock.minute)
  behind = sphere.degrees_between(sphere.point(-36.85, 174.76), here)
  ahead = sphere.degrees_between(here, sphere.point(21.31, -157.86))
  expect (behind - 21.2).abs() < 0.1 and (ahead - 2 * behind).abs() < 1e-9
}

test "the map agrees with each event" (plan: Plan) {
  story = Story(trip_of(plan.text()))
  routes = Routes(story)
  points = story.trip.stops.map(stop => stop.place.point())
  for event in story.events {
    her = routes.her.position(event.at)
    card = routes.card.position(event.at)
    match event.what {
      :arrives(i) | :leaves(i) => expect her == points[i]
      :posted => expect card == story.trip.postcard.place.point()
      :forwarded(i) | :waits(i) | :unclaimed(i) => expect card == points[i]
      :delivered(i) => expect card == points[i] and her == card
    }
  }
}
