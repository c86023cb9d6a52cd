// When a post office's counter is open.
import time
import ./clock { Instant, day, minute }

type MinuteOfDay = Int where 0 <= it < 24 * 60

// Every day, the counter is open in these two minutes and all those between them.
pub data OpeningHours { first: MinuteOfDay, last: MinuteOfDay } where first < last

// Reads hours such as "09:00 17:00".
pub fn parse_hours(text: Str) -> OpeningHours? {
  [some(first), some(last)] = text.words().map(word => parse_minute(word)) else return none
  if first < last { OpeningHours { first, last } } else { none }
}

fn parse_minute(text: Str) -> MinuteOfDay? {
  time_of_day = try clock.parse_hours_and_minutes(text)
  time_of_day.hour * 60 + time_of_day.minute
}

// The counter is open at this instant, if its clock is `offset` minutes ahead of UTC.
pub spec fn OpeningHours.include(self, instant: Int, offset: Int) -> Bool {
  @first <= (instant.floor_div(60) + offset).floor_mod(1440) <= @last
}

// Returns how many seconds it is until the counter is open, which is 0 if it's open now.
pub fn OpeningHours.wait_from(self, now: Instant, offset: time.Offset) -> Int {
  claim 0 <= result < 86_400 and @include(now + result, offset)
  claim every instant in now..now + result { not @include(instant, offset) }

  since_midnight = (now + offset * minute).floor_mod(day)
  if @first <= since_midnight / minute <= @last { return 0 }
  (@first * minute - since_midnight).floor_mod(day)
}
