// Puts what happens to the traveler and to the card on one timeline.
import ./chase { Chase }
import ./clock { Instant }
import ./itinerary { Itinerary }

// Each number is the position of a stop.
pub type Happening =
  | arrives(Size)
  | leaves(Size)
  | posted
  | forwarded(Size)
  | waits(Size)
  | delivered(Size)
  | unclaimed(Size)

pub fn Happening.is_hers(self) -> Bool { self is :arrives(_) | :leaves(_) }

pub data Event { at: Instant, what: Happening }

// Within one minute, she arrives before the card does anything, and leaves afterward. So a delivery
// is always told during her stay.
table rank(what: Happening) -> Int {
  :arrives(_) => 0
  :leaves(_)  => 2
  else        => 1
}

pub fn timeline(trip: Itinerary, chase: Chase) -> List<Event> {
  claim every i in 1..result.size { result[i - 1].at <= result[i].at }
  claim is_permutation(result, her_events(trip) + card_events(trip, chase))

  var events = her_events(trip) + card_events(trip, chase)
  events.sort_by_int(event => event.at * 3 + rank(event.what))
  events
}

fn her_events(trip: Itinerary) -> List<Event> {
  claim every i, stop in trip.stops {
    result.has(Event { at: stop.arrive.instant, what: :arrives(i) })
      and if stop.leave is some(leave) { result.has(Event { at: leave.instant, what: :leaves(i) }) }
  }

  var events = List<Event>()
  for i, stop in trip.stops {
    events.push(Event { at: stop.arrive.instant, what: :arrives(i) })
    if stop.leave is some(leave) { events.push(Event { at: leave.instant, what: :leaves(i) }) }
  }

  events
}

fn card_events(trip: Itinerary, chase: Chase) -> List<Event> {
  claim result.has(Event { at: trip.postcard.posted.instant, what: :posted })
  claim every landed in chase.landings {
    any event in result { event.at == landed }
  }

  claim if chase.delivered is some(at) {
    result.has(Event { at, what: :delivered(chase.landings.size - 1) })
  }

  // No other delivery is ever told.
  claim every event in result {
    if event.what is :delivered(i) { i == chase.landings.size - 1 and chase.delivered == event.at }
  }

  var events: List<Event> = [Event { at: trip.postcard.posted.instant, what: :posted }]
  last = chase.landings.size - 1
  for i in 0..last {
    events.push(Event { at: chase.landings[i], what: :forwarded(i) })
  }

  landed = chase.landings[last]
  if chase.delivered is some(at) {
    if at != landed { events.push(Event { at: landed, what: :waits(last) }) }
    events.push(Event { at, what: :delivered(last) })
  } else {
    events.push(Event { at: landed, what: :unclaimed(last) })
  }

  events
}
