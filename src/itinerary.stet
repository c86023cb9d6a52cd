// What the writer tells us: where the card was posted, and where she was when.
import ./clock { Delay, Instant, LocalTime }
import ./counter { OpeningHours }
import ./places { Place }

// Everything is worked out from `instant`. `local` is only for showing.
pub type Time { pub readonly instant: Instant, pub readonly local: LocalTime }
  claim @local.instant() == @instant

// Returns none if the date in UTC is outside the calendar.
pub fn Time.of(local: LocalTime) -> Time? {
  claim if result is some(time) { time.local == local } else { local.instant() is none }

  Time { instant: try local.instant(), local }
}

pub data Postcard { name: Text, place: Place, posted: Time }

pub data Stop {
  name: Text,
  place: Place,
  mail: Delay,  // How long mail takes to get here from the previous stop, or from the sender.
  arrive: Time,
  leave: Time?,         // This is none if she stays for good.
  open: OpeningHours?,  // This is none if the counter never shuts.
}

pub data Itinerary { title: Text, postcard: Postcard, stops: List<Stop> }
  where stops.size > 0,
    every stop in stops { not stop.is_left_before(stop.arrive.instant) },
    every i in 1..stops.size { stops[i - 1].is_left_before(stops[i].arrive.instant) }

pub fn Stop.is_left_before(self, instant: Instant) -> Bool {
  @leave is some(leave) and leave.instant < instant
}

// She is here at this instant. A stay includes its first moment and its last.
pub spec fn Stop.includes(self, instant: Int) -> Bool {
  @arrive.instant <= instant and if @leave is some(leave) { instant <= leave.instant }
}

// The hours are read at the offset that she arrives by, even if the clocks change during her stay.
pub spec fn Stop.is_open(self, instant: Int) -> Bool {
  if @open is some(hours) { hours.include(instant, @arrive.local.offset) }
}

// Returns how many seconds it is until the counter is open, which is 0 if it's open now.
pub fn Stop.wait_for_counter(self, now: Instant) -> Int {
  @open?.wait_from(now, @arrive.local.offset) else 0
}
