// Where the traveler and the card are at any instant. Each moves along its arcs at a steady speed.
import ./clock { Instant }
import ./itinerary { Stop }
import ./places { Place }
import ./sphere { Arc, Point }
import ./story { Story }

pub data Waypoint { name: Text, place: Place, point: Point, arrive: Instant, leave: Instant? }

pub type Route { pub readonly waypoints: List<Waypoint> }
  claim @waypoints.size > 0
  claim every waypoint in @waypoints { identical(waypoint.point, waypoint.place.point()) }
  // Each waypoint but the last is left, before any later one is reached.
  claim every later in 0..@waypoints.size {
    every earlier in 0..later { @waypoints[earlier].leads_to(@waypoints[later]) }
  }

spec fn Waypoint.leads_to(self, later: Waypoint) -> Bool {
  @leave is some(leave) and @arrive <= leave < later.arrive
}

spec fn Waypoint.stands_for(self, name: Str, place: Place) -> Bool {
  @name == name and @place == place and identical(@point, place.point())
}

// It has each of her stops, from when she arrives until she leaves.
spec fn Route.is_hers(self, stops: [Stop]) -> Bool {
  @waypoints.size == stops.size and every i, waypoint in @waypoints {
    waypoint.stands_for(stops[i].name, stops[i].place)
      and waypoint.arrive == stops[i].arrive.instant
      and waypoint.leave == stops[i].leave?.instant
  }
}

// It has the posting and then each landing. The card leaves each when it's no longer held, but
// stays at the last.
spec fn Route.is_the_cards(self, story: Story) -> Bool {
  postcard = story.trip.postcard
  stops = story.trip.stops
  landings = story.chase.landings
  @waypoints.size == landings.size + 1
    and @waypoints[0].stands_for(postcard.name, postcard.place)
    and @waypoints[0].arrive == postcard.posted.instant
    and @waypoints[0].leave == postcard.posted.instant
    and @waypoints[landings.size].leave is none
    and every i, landing in landings {
      @waypoints[i + 1].stands_for(stops[i].name, stops[i].place)
        and @waypoints[i + 1].arrive == landing.at
        and if i + 1 < landings.size { @waypoints[i + 1].leave == landing.held_until }
    }
}

// Every waypoint has been reached.
pub spec fn Route.is_done_by(self, now: Instant) -> Bool {
  @waypoints[@waypoints.size - 1].arrive <= now
}

// Each number is the position of a waypoint. `heading_to(i)` is on the leg that ends there.
pub type Whereabouts = not_started | resting(Size) | heading_to(Size) | gone

fn her_route(story: Story) -> Route {
  claim result.is_hers(story.trip.stops)

  Route {
    waypoints: story.trip.stops.map(stop => Waypoint {
      name: stop.name,
      place: stop.place,
      point: stop.place.point(),
      arrive: stop.arrive.instant,
      leave: stop.leave?.instant,
    }),
  }
}

// The first waypoint is the sender's, and the route ends at the card's last landing.
fn card_route(story: Story) -> Route {
  claim result.is_the_cards(story)

  postcard = story.trip.postcard
  posted = postcard.posted.instant
  var waypoints: List<Waypoint> = [
    Waypoint {
      name: postcard.name,
      place: postcard.place,
      point: postcard.place.point(),
      arrive: posted,
      leave: posted,
    },
  ]

  for i, landing in story.chase.landings {
    stop = story.trip.stops[i]
    leave: Instant? = if i + 1 < story.chase.landings.size { landing.held_until } else { none }
    waypoints.push(Waypoint {
      name: stop.name,
      place: stop.place,
      point: stop.place.point(),
      arrive: landing.at,
      leave,
    })
  }

  Route { waypoints }
}

// Returns how many waypoints have been reached.
fn Route.reached(self, now: Instant) -> Size {
  claim result <= @waypoints.size
  claim every i, waypoint in @waypoints { (i < result) == (waypoint.arrive <= now) }

  @waypoints.partition_point(waypoint => waypoint.arrive <= now)
}

pub fn Route.whereabouts(self, now: Instant) -> Whereabouts {
  claim (result is :not_started) == (now < @waypoints[0].arrive)

  claim every i: Size {
    (result == :resting(i))
      == (i < @waypoints.size
        and @waypoints[i].arrive <= now
        and if @waypoints[i].leave is some(leave) { now <= leave })
  }

  claim every i: Size {
    (result == :heading_to(i))
      == (0 < i < @waypoints.size
        and @waypoints[i - 1].leave is some(leave)
        and leave < now < @waypoints[i].arrive)
  }

  reached = @reached(now)
  if reached == 0 { return :not_started }
  has_left = @waypoints[reached - 1].leave is some(leave) and leave < now
  if not has_left { return :resting(reached - 1) }
  if reached < @waypoints.size { :heading_to(reached) } else { :gone }
}

// Counts the waypoints that have been reached, and the one that is being headed for.
pub fn Route.waypoints_in_play(self, now: Instant) -> Size {
  if @whereabouts(now) is :heading_to(i) { i + 1 } else { @reached(now) }
}

// Returns the arc that ends at waypoint i.
pub fn Route.leg(self, i: Size) -> Arc {
  sphere.shortest_arc(@waypoints[i - 1].point, @waypoints[i].point)
}

// Returns how many degrees of the leg that ends at waypoint i have been covered.
pub fn Route.degrees_covered(self, i: Size, now: Instant) -> F64 {
  start = @waypoints[i - 1].leave else panic("a waypoint with another after it is left")
  end = @waypoints[i].arrive
  @leg(i).degrees * F64(now.clamp(start, end) - start) / F64(end - start)
}

// Before the route starts and after it ends, this is its nearer end.
pub fn Route.position(self, now: Instant) -> Point {
  match @whereabouts(now) {
    :not_started => @waypoints[0].point
    :resting(i) => @waypoints[i].point
    :heading_to(i) => @leg(i).after(@degrees_covered(i, now))
    :gone => @waypoints[@waypoints.size - 1].point
  }
}

// Both routes. Once she has the card, it goes where she goes.
pub data Routes { her: Route, card: Route, delivered: Instant? }

pub spec fn Routes.follow(self, story: Story) -> Bool {
  @her.is_hers(story.trip.stops)
    and @card.is_the_cards(story)
    and @delivered == story.chase.delivered()
}

pub fn Routes.new(story: Story) -> Routes {
  claim result.follow(story)

  Routes { her: her_route(story), card: card_route(story), delivered: story.chase.delivered() }
}

pub fn Routes.has_card(self, now: Instant) -> Bool { @delivered is some(at) and at <= now }

// Returns the route that the card is on.
pub fn Routes.carrier(self, now: Instant) -> read Route {
  if @has_card(now) { @her } else { @card }
}

// The point on the shortest arc that a steady journey has reached.
spec fn on_the_way(from: Place, to: Place, start: Instant, end: Instant, now: Instant) -> Point {
  arc = sphere.shortest_arc(from.point(), to.point())
  arc.after(arc.degrees * F64(now - start) / F64(end - start))
}

pub proof fn she_is_where_the_itinerary_says(routes: Routes, story: Story, i: Size, now: Instant) {
  require routes.follow(story), i < story.trip.stops.size

  spec stops = story.trip.stops
  spec here = routes.her.position(now)
  spec arrives = stops[i].arrive.instant
  claim if stops[i].includes(now) { identical(here, stops[i].place.point()) }
  claim if i > 0 and stops[i - 1].leave is some(left) and left.instant < now < arrives {
    identical(here, on_the_way(stops[i - 1].place, stops[i].place, left.instant, arrives, now))
  }
}

pub proof fn the_card_is_where_the_chase_says(routes: Routes, story: Story, i: Size, now: Instant) {
  require routes.follow(story), i < story.chase.landings.size

  spec trip = story.trip
  spec landings = story.chase.landings
  spec here = routes.card.position(now)
  spec from = if i == 0 { trip.postcard.place } else { trip.stops[i - 1].place }
  spec sent = if i == 0 { trip.postcard.posted.instant } else { landings[i - 1].held_until }
  claim if now == sent { identical(here, from.point()) }
  claim if sent < now < landings[i].at {
    identical(here, on_the_way(from, trip.stops[i].place, sent, landings[i].at, now))
  }

  claim if landings[i].at <= now and (now <= landings[i].held_until or i == landings.size - 1) {
    identical(here, trip.stops[i].place.point())
  }
}

// The card doesn't jump across the map as she gets it.
pub proof fn they_meet_at_the_delivery(routes: Routes, story: Story, now: Instant) {
  require routes.follow(story), story.chase.delivered() == now

  claim routes.her.whereabouts(now) is :resting(_) and routes.card.whereabouts(now) is :resting(_)
  claim identical(routes.her.position(now), routes.card.position(now))
}
