// Works out each forwarding of the card, and whether it ever reaches her.
import ./clock { Instant }
import ./itinerary { Itinerary }
import ./places { Place }

// The card lands at stop i at `landings[i]`. It ends up at the last stop that it lands at.
pub data Chase { landings: List<Instant>, delivered: Instant? } where landings.size > 0

// The card would still be in the mail when the calendar runs out.
pub data PastCalendar {}

// She is at this place at this instant, on any of her visits to it.
spec fn is_there(trip: Itinerary, place: Place, instant: Int) -> Bool {
  any stop in trip.stops {
    stop.place == place
      and stop.arrive.instant <= instant
      and if stop.leave is some(leave) { instant <= leave.instant }
  }
}

// She has left stop i behind, and isn't back in that place.
spec fn is_missed(trip: Itinerary, i: Int, instant: Int) -> Bool {
  0 <= i < trip.stops.size
    and trip.stops[i].leave is some(leave)
    and leave.instant < instant
    and not is_there(trip, trip.stops[i].place, instant)
}

// The card takes just the mailing delay to reach each stop in turn, and is never held on the way.
spec fn follows_the_mail(trip: Itinerary, landings: [Instant]) -> Bool {
  landings.size <= trip.stops.size and every i in 0..landings.size {
    landings[i]
      == trip.stops[i].mail + if i == 0 { trip.postcard.posted.instant } else { landings[i - 1] }
  }
}

pub fn follow_card(trip: Itinerary) -> Chase {
  claim if succeeds { follows_the_mail(trip, result.landings) }

  // It's forwarded only from stops where it missed her.
  claim if succeeds {
    every i in 0..result.landings.size - 1 { is_missed(trip, i, result.landings[i]) }
  }

  // It's never delivered before it lands, or where she isn't.
  claim if succeeds and result.delivered is some(instant) {
    last = result.landings.size - 1
    result.landings[last] <= instant and is_there(trip, trip.stops[last].place, instant)
  }

  // She gets it as it lands, or else as she arrives.
  claim if succeeds and result.delivered is some(instant) {
    last = result.landings.size - 1
    instant == max(result.landings[last], trip.stops[last].arrive.instant)
  }

  // It's given up only once it has missed her at every stop.
  claim if succeeds and result.delivered is none {
    last = result.landings.size - 1
    last == trip.stops.size - 1 and is_missed(trip, last, result.landings[last])
  }

  claim if fails {
    trip.postcard.posted.instant + trip.stops.sum(stop => stop.mail) > clock.last_instant
  }

  var landings = List<Instant>(), sent = trip.postcard.posted.instant
  for stop in trip.stops {
    landed = Instant.of(sent + stop.mail) else fail PastCalendar {}
    landings.push(landed)
    if landed < stop.arrive.instant { return Chase { landings, delivered: stop.arrive.instant } }
    if is_she_at(trip, stop.place, landed) { return Chase { landings, delivered: landed } }
    sent = landed
  }

  Chase { landings, delivered: none }
}

fn is_she_at(trip: Itinerary, place: Place, instant: Instant) -> Bool {
  claim result == is_there(trip, place, instant)

  trip.stops.any(stop => {
    stop.place == place and stop.arrive.instant <= instant and not stop.is_left_before(instant)
  })
}
