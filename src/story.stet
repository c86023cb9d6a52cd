// The whole story of a trip, and the words that tell it.
import printf
import ./chase { Chase, Landing, follow_card, is_chase_of, may_outlast_calendar }
import ./clock
import ./events { Event, is_in_order, tells_the_truth, timeline }
import ./itinerary { Itinerary, Time }

pub type Story {
  pub readonly trip: Itinerary,
  pub readonly chase: Chase,
  pub readonly events: List<Event>,
}
  claim is_chase_of(@chase, @trip)
  claim tells_the_truth(@events, @trip, @chase)
  claim is_in_order(@events)

pub data Caption { headline: Text, detail: Text }

pub fn Story.new(take trip: Itinerary) -> Story {
  claim if succeeds { result.trip == old trip }
  claim if fails { may_outlast_calendar(old trip) }

  chase = follow_card(trip)
  events = timeline(trip, chase)
  Story { trip, chase, events }
}

// Someone who reads the events in order, and ignores their times, finds her in the place where the
// card is delivered: she has been said to arrive there, and not yet to leave.
pub proof fn delivery_is_told_during_her_stay(story: Story, position: Size, address: Size) {
  require position < story.events.size, story.events[position].what == :delivered(address)

  spec told = story.events[..position]
  claim any i, stop in story.trip.stops {
    stop.place == story.trip.stops[address].place
      and told.any(event => event.what == :arrives(i))
      and not told.any(event => event.what == :leaves(i))
  }

  // The stay is the one that the chase says she is on.
  at = story.events[position].at
  stops = story.trip.stops
  found = stops.find_where(stop => stop.place == stops[address].place and stop.includes(at))
  if found is some(i) {
    arrival = Event { at: stops[i].arrive.instant, what: :arrives(i) }
    prove story.events.has(arrival)
    prove every j in 0..position { story.events[j].what != :leaves(i) }
  }
}

// Returns a line for each event.
pub fn Story.log(self) -> Text {
  var log = ""
  for event in @events {
    caption = @caption(event)
    words = printf.replace_control_chars("{caption.headline}: {caption.detail}")
    log += "{clock.utc_text(event.at)} UTC  {words}\n"
  }

  log
}

pub fn Story.caption(self, event: Event) -> Caption {
  stops = @trip.stops
  postcard = @trip.postcard
  (headline, detail) = match event.what {
    :arrives(i) => ("She reaches {stops[i].name}", local_clock(stops[i].arrive))
    :leaves(i) => {
      leave = stops[i].leave else panic("she only leaves a stop that has a time for it")
      ("She leaves {stops[i].name}", local_clock(leave))
    }
    :posted => ("The card is posted in {postcard.name}", local_clock(postcard.posted))
    :forwarded(i) =>
      ("The card misses her in {stops[i].name}", "{@reason_for_miss(i)}, on to {stops[i + 1].name}")
    :waits(i) => ("The card waits in {stops[i].name}", @reason_to_wait(i))
    :delivered(i) => (
      "She gets the card in {stops[i].name}",
      "{clock.span_text(event.at - postcard.posted.instant)} after posting",
    )
    :unclaimed(i) =>
      ("The card is unclaimed in {stops[i].name}", "{@reason_for_miss(i)}, with no next stop")
  }

  Caption { headline, detail }
}

fn local_clock(time: Time) -> Text { "local time {clock.local_text(time.local)}" }

// A card that's early only says so, even if it then has to wait for the counter too.
fn Story.reason_to_wait(self, stop: Size) -> Text {
  landing = @chase.landings[stop]
  arrival = @trip.stops[stop].arrive.instant
  if landing.at < arrival {
    "{clock.span_text(arrival - landing.at)} early"
  } else {
    "the counter opens in {clock.span_text(landing.held_until - landing.at)}"
  }
}

// Says how long ago she last left this place, which may have been on a later visit. A card that was
// held can only miss her because the counter was shut.
fn Story.reason_for_miss(self, stop: Size) -> Text {
  place = @trip.stops[stop].place
  Landing { at: landed, held_until: missed } = @chase.landings[stop]
  visit = @trip.stops.last_where(visit => visit.place == place and visit.is_left_before(missed))
  left = visit?.leave else panic("the card only misses her in a place that she has left")
  span = clock.span_text(missed - left.instant)
  if missed == landed { "{span} late" } else { "she left {span} before the counter opened" }
}
