// Works out each forwarding of the card, and whether it ever reaches her.
import ./clock { Instant }
import ./itinerary { Itinerary, Stop }
import ./places { Place }

// The card lands at a stop, and lies there until it's delivered, forwarded or given up.
pub data Landing { at: Instant, held_until: Instant }

// `landings[i]` is at stop i. The card ends up at the last stop that it lands at.
pub data Chase { landings: List<Landing>, is_delivered: Bool } where landings.size > 0

// Returns when she gets the card, if she ever does.
pub fn Chase.delivered(self) -> Instant? {
  if @is_delivered { @landings[@landings.size - 1].held_until } else { none }
}

// The card would still be in the mail, or behind a shut counter, when the calendar runs out.
pub data PastCalendar {}

// She is at this place at this instant, on any of her visits to it.
spec fn is_there(trip: Itinerary, place: Place, instant: Int) -> Bool {
  any stop in trip.stops { stop.place == place and stop.includes(instant) }
}

// She has left stop i behind, and isn't back in that place.
spec fn is_missed(trip: Itinerary, i: Int, instant: Int) -> Bool {
  0 <= i < trip.stops.size
    and trip.stops[i].leave is some(leave)
    and leave.instant < instant
    and not is_there(trip, trip.stops[i].place, instant)
}

// The card takes just the mailing delay to reach each stop in turn.
spec fn follows_the_mail(trip: Itinerary, landings: [Landing]) -> Bool {
  landings.size <= trip.stops.size and every i in 0..landings.size {
    sent = if i == 0 { trip.postcard.posted.instant } else { landings[i - 1].held_until }
    landings[i].at == sent + trip.stops[i].mail
  }
}

// This is how the card has to chase her on this trip.
pub spec fn is_chase_of(chase: Chase, trip: Itinerary) -> Bool {
  follows_the_mail(trip, chase.landings)
    and (every i, landing in chase.landings { is_held_rightly(trip, i, landing) })
    and is_only_forwarded_if_missed(trip, chase.landings)
    and ends_rightly(trip, chase)
}

// A card that's early waits for her. Once they're both there, it waits just until the counter is
// open. One that lands after she has left isn't held at all.
spec fn is_held_rightly(trip: Itinerary, i: Int, landing: Landing) -> Bool {
  stop = trip.stops.get(i) else return false
  if is_missed(trip, i, landing.at) { return landing.held_until == landing.at }
  is_first_opening(stop, max(landing.at, stop.arrive.instant), landing.held_until)
}

spec fn is_first_opening(stop: Stop, from: Int, opening: Int) -> Bool {
  from <= opening
    and stop.is_open(opening)
    and every instant in from..opening { not stop.is_open(instant) }
}

spec fn is_only_forwarded_if_missed(trip: Itinerary, landings: [Landing]) -> Bool {
  every i in 0..landings.size - 1 { is_missed(trip, i, landings[i].held_until) }
}

// She never gets the card where she isn't. It's given up only once it has missed her at every stop.
spec fn ends_rightly(trip: Itinerary, chase: Chase) -> Bool {
  last = chase.landings.size - 1
  ended = chase.landings[last].held_until
  stop = trip.stops.get(last) else return false
  if chase.is_delivered {
    is_there(trip, stop.place, ended)
  } else {
    last == trip.stops.size - 1 and is_missed(trip, last, ended)
  }
}

// All of the mail, and a day at each counter that shuts.
spec fn slowest_chase(stops: [Stop]) -> Int {
  stops.sum(stop => stop.mail + if stop.open is none { 0 } else { 86_400 })
}

// A card that's early is only forwarded from a counter that shuts, so its delays add up from the
// posting or from her arrival at such a counter. One of those is no earlier than this.
spec fn may_start_from(trip: Itinerary, instant: Int) -> Bool {
  instant <= trip.postcard.posted.instant
    or any stop in trip.stops { stop.open is not none and instant <= stop.arrive.instant }
}

pub spec fn may_outlast_calendar(trip: Itinerary) -> Bool {
  may_start_from(trip, clock.last_instant + 1 - slowest_chase(trip.stops))
}

pub fn follow_card(trip: Itinerary) -> Chase {
  claim if succeeds { is_chase_of(result, trip) }

  // It's never delivered before it lands, where she isn't, or at a counter that's shut.
  claim if succeeds and result.delivered() is some(instant) {
    last = result.landings.size - 1
    result.landings[last].at <= instant
      and is_there(trip, trip.stops[last].place, instant)
      and trip.stops[last].is_open(instant)
  }

  // At a stop with no hours, it's only ever held for her to arrive, and then she gets it.
  claim if succeeds {
    every i, landing in result.landings {
      if trip.stops[i].open is none and landing.held_until != landing.at {
        i == result.landings.size - 1 and result.delivered() == trip.stops[i].arrive.instant
      }
    }
  }

  claim if fails { may_outlast_calendar(trip) }

  var landings = List<Landing>(), sent = trip.postcard.posted.instant
  for i, stop in trip.stops {
    invariant may_start_from(trip, sent - slowest_chase(trip.stops[..i]))

    landed = Instant.of(sent + stop.mail) else fail PastCalendar {}
    held_until = end_of_wait(trip, stop, landed)
    landings.push(Landing { at: landed, held_until })
    if is_she_at(trip, stop.place, held_until) { return Chase { landings, is_delivered: true } }
    sent = held_until
  }

  Chase { landings, is_delivered: false }
}

// Mail is sorted at all hours, so a shut counter only holds a card that she would otherwise get.
fn end_of_wait(trip: Itinerary, stop: Stop, landed: Instant) -> Instant {
  due = max(landed, stop.arrive.instant)
  wait = stop.wait_for_counter(due)
  if wait == 0 or not is_she_at(trip, stop.place, due) { return due }
  Instant.of(due + wait) else fail PastCalendar {}
}

fn is_she_at(trip: Itinerary, place: Place, instant: Instant) -> Bool {
  claim result == is_there(trip, place, instant)

  trip.stops.any(stop => {
    stop.place == place and stop.arrive.instant <= instant and not stop.is_left_before(instant)
  })
}
