// Puts what happens to the traveler and to the card on one timeline.
import ./chase { Chase }
import ./clock { Instant }
import ./itinerary { Itinerary, Stop }

// Each number is the position of a stop.
pub type Happening =
  | arrives(Size)
  | leaves(Size)
  | posted
  | forwarded(Size)
  | waits(Size)
  | delivered(Size)
  | unclaimed(Size)

pub fn Happening.is_hers(self) -> Bool { self is :arrives(_) | :leaves(_) }

pub data Event { at: Instant, what: Happening }

// This really happens, at this stop and at this time.
pub spec fn happens(event: Event, trip: Itinerary, chase: Chase) -> Bool {
  last = chase.landings.size - 1
  match event.what {
    :arrives(_) | :leaves(_) => happens_to_her(event, trip.stops)
    :posted => event.at == trip.postcard.posted.instant
    :waits(i) =>
      i <= last and event.at == chase.landings[i].at and event.at != chase.landings[i].held_until
    :forwarded(i) => i < last and event.at == chase.landings[i].held_until
    :delivered(i) => i == last and event.at == chase.landings[i].held_until and chase.is_delivered
    :unclaimed(i) =>
      i == last and event.at == chase.landings[i].held_until and not chase.is_delivered
  }
}

spec fn happens_to_her(event: Event, stops: [Stop]) -> Bool {
  match event.what {
    :arrives(i) => i < stops.size and event.at == stops[i].arrive.instant
    :leaves(i) => i < stops.size and stops[i].leave is some(leave) and event.at == leave.instant
    else => false
  }
}

// All that happens is told just once, and nothing else is told.
pub spec fn tells_the_truth(events: [Event], trip: Itinerary, chase: Chase) -> Bool {
  every event: Event {
    events.count_of(event) == once_if(happens(event, trip, chase))
  }
}

spec fn once_if(condition: Bool) -> Int {
  if condition { 1 } else { 0 }
}

// Earlier events come first. Within one minute, she arrives before the card does anything, and
// leaves afterward.
pub spec fn is_in_order(events: [Event]) -> Bool {
  every later in 0..events.size {
    every earlier in 0..later { may_precede(events[earlier], events[later]) }
  }
}

spec fn may_precede(a: Event, b: Event) -> Bool {
  if a.at != b.at { return a.at < b.at }
  (if b.what is :arrives(_) { a.what is :arrives(_) })
    and if a.what is :leaves(_) { b.what is :leaves(_) }
}

// Breaks ties within one minute.
table rank(what: Happening) -> Int {
  :arrives(_) => 0
  :leaves(_)  => 2
  else        => 1
}

pub fn timeline(trip: Itinerary, chase: Chase) -> List<Event> {
  claim is_in_order(result)
  claim tells_the_truth(result, trip, chase)

  var events = her_events(trip) + card_events(trip, chase)
  events.sort_by_int(event => event.at * 3 + rank(event.what))
  events
}

fn her_events(trip: Itinerary) -> List<Event> {
  claim every event: Event {
    result.count_of(event) == once_if(happens_to_her(event, trip.stops))
  }

  var events = List<Event>()
  for i, stop in trip.stops {
    events.push(Event { at: stop.arrive.instant, what: :arrives(i) })
    if stop.leave is some(leave) { events.push(Event { at: leave.instant, what: :leaves(i) }) }
  }

  events
}

fn card_events(trip: Itinerary, chase: Chase) -> List<Event> {
  claim every event: Event {
    result.count_of(event) == once_if(not event.what.is_hers() and happens(event, trip, chase))
  }

  var events: List<Event> = [Event { at: trip.postcard.posted.instant, what: :posted }]
  for i, landing in chase.landings {
    invariant every event: Event {
      events.count_of(event) == once_if(
        happens(event, trip, chase) and match event.what {
          :arrives(_) | :leaves(_) => false
          :posted => true
          :waits(stop) | :forwarded(stop) | :delivered(stop) | :unclaimed(stop) => stop < i
        }
      )
    }

    if landing.held_until != landing.at { events.push(Event { at: landing.at, what: :waits(i) }) }
    events.push(Event { at: landing.held_until, what: outcome(chase, i) })
  }

  events
}

// Returns what becomes of the card at this stop.
fn outcome(chase: Chase, stop: Size) -> Happening {
  if stop < chase.landings.size - 1 { return :forwarded(stop) }
  if chase.is_delivered { :delivered(stop) } else { :unclaimed(stop) }
}
