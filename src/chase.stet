// Works out each forwarding of the card, and whether it ever reaches her.
import ./clock { Instant }
import ./itinerary { Itinerary }
import ./places { Place }

// The card lands at stop i at `landings[i]`. It ends up at the last stop that it lands at.
pub data Chase { landings: List<Instant>, delivered: Instant? } where landings.size > 0

// The card would still be in the mail when the calendar runs out.
pub data PastCalendar {}

// She is at this place at this instant, on any of her visits to it.
spec fn is_there(trip: Itinerary, place: Place, instant: Int) -> Bool {
  any stop in trip.stops { stop.place == place and stop.includes(instant) }
}

// She has left stop i behind, and isn't back in that place.
spec fn is_missed(trip: Itinerary, i: Int, instant: Int) -> Bool {
  0 <= i < trip.stops.size
    and trip.stops[i].leave is some(leave)
    and leave.instant < instant
    and not is_there(trip, trip.stops[i].place, instant)
}

// The card takes just the mailing delay to reach each stop in turn, and is never held on the way.
spec fn follows_the_mail(trip: Itinerary, landings: [Instant]) -> Bool {
  landings.size <= trip.stops.size and every i in 0..landings.size {
    landings[i]
      == trip.stops[i].mail + if i == 0 { trip.postcard.posted.instant } else { landings[i - 1] }
  }
}

// This is how the card has to chase her on this trip.
pub spec fn is_chase_of(chase: Chase, trip: Itinerary) -> Bool {
  follows_the_mail(trip, chase.landings)
    and is_only_forwarded_if_missed(trip, chase.landings)
    and ends_rightly(trip, chase)
}

spec fn is_only_forwarded_if_missed(trip: Itinerary, landings: [Instant]) -> Bool {
  every i in 0..landings.size - 1 { is_missed(trip, i, landings[i]) }
}

// She gets the card as it lands, or else as she arrives, and never where she isn't. It's given up
// only once it has missed her at every stop.
spec fn ends_rightly(trip: Itinerary, chase: Chase) -> Bool {
  last = chase.landings.size - 1
  landed = chase.landings[last]
  stop = trip.stops.get(last) else return false
  if chase.delivered is some(instant) {
    instant == max(landed, stop.arrive.instant) and is_there(trip, stop.place, instant)
  } else {
    last == trip.stops.size - 1 and is_missed(trip, last, landed)
  }
}

pub fn follow_card(trip: Itinerary) -> Chase {
  claim if succeeds { is_chase_of(result, trip) }

  // It's never delivered before it lands, or where she isn't.
  claim if succeeds and result.delivered is some(instant) {
    last = result.landings.size - 1
    result.landings[last] <= instant and is_there(trip, trip.stops[last].place, instant)
  }

  claim if fails {
    trip.postcard.posted.instant + trip.stops.sum(stop => stop.mail) > clock.last_instant
  }

  var landings = List<Instant>(), sent = trip.postcard.posted.instant
  for stop in trip.stops {
    landed = Instant.of(sent + stop.mail) else fail PastCalendar {}
    landings.push(landed)
    if landed < stop.arrive.instant { return Chase { landings, delivered: stop.arrive.instant } }
    if is_she_at(trip, stop.place, landed) { return Chase { landings, delivered: landed } }
    sent = landed
  }

  Chase { landings, delivered: none }
}

fn is_she_at(trip: Itinerary, place: Place, instant: Instant) -> Bool {
  claim result == is_there(trip, place, instant)

  trip.stops.any(stop => {
    stop.place == place and stop.arrive.instant <= instant and not stop.is_left_before(instant)
  })
}
