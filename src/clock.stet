// True time, and the local clocks that an itinerary is written in.
import time

// These are the first second of the year 0 and the last of 9999, which is all that a date can show.
const first_instant = -62_167_219_200
pub const last_instant = 253_402_300_799

// A point in true time, in seconds from the start of 1970 in UTC.
pub type Instant = Int where first_instant <= it <= last_instant

// A length of time in seconds that fits in the calendar.
pub type Delay = Int where 0 < it <= last_instant - first_instant

pub const minute = 60
pub const hour = 60 * minute
pub const day = 24 * hour

// What a clock on the wall says, and how many minutes that clock is ahead of UTC.
pub data LocalTime { date: time.Date, time_of_day: time.TimeOfDay, offset: time.Offset }

// Returns none if the date in UTC is outside the calendar.
pub fn LocalTime.instant(self) -> Instant? {
  spec on_the_wall =
    @date.day_number() * 86_400 + @time_of_day.hour * 3600 + @time_of_day.minute * 60

  // UTC plus the offset is what the clock on the wall says.
  claim if result is some(instant) { instant + @offset * 60 == on_the_wall }
  claim (result is not none) == (first_instant <= on_the_wall - @offset * 60 <= last_instant)

  since_midnight = @time_of_day.hour * hour + @time_of_day.minute * minute
  Instant.of(@date.day_number() * day + since_midnight - @offset * minute)
}

// Reads a time such as "2027-03-01 14:05 +05:45".
pub fn parse_local_time(text: Str) -> LocalTime? {
  [date, time_of_day, offset] = text.words().list() else return none
  LocalTime {
    date: try time.Date.parse(date),
    time_of_day: try parse_hours_and_minutes(time_of_day),
    offset: try parse_offset(offset),
  }
}

pub fn parse_hours_and_minutes(text: Str) -> time.TimeOfDay? {
  if text.size == "HH:MM".size { time.TimeOfDay.parse(text) } else { none }
}

fn parse_offset(text: Str) -> time.Offset? {
  is_behind = text.starts_with("-")
  size = try parse_hours_and_minutes(try text.strip_prefix(if is_behind { "-" } else { "+" }))
  minutes = size.hour * 60 + size.minute
  if is_behind { -minutes } else { minutes }
}

table Unit | suffix: Str | seconds: Int {
  days     | "d"         | day
  hours    | "h"         | hour
  minutes  | "m"         | minute
}

// Reads a delay such as "6d", "36h" or "2d 4h 30m". Each unit can be used once, largest first.
pub fn parse_delay(text: Str) -> Delay? {
  var rest = text.trim(), total = 0
  for unit in Unit.all {
    (digits, some(after)) = rest.cut_text(unit.suffix) else continue
    count = try Int.of(try digits.parse_digits(10))
    total = try total.checked_add(try count.checked_mul(unit.seconds))
    rest = after.trim()
  }

  if rest.is_empty() { Delay.of(total) } else { none }
}

pub fn utc_date(instant: Instant) -> time.Date { time.date(Moment.from_seconds(instant)) }

pub fn utc_time_of_day(instant: Instant) -> time.TimeOfDay {
  time.time_of_day(Moment.from_seconds(instant))
}

pub fn hours_and_minutes(time_of_day: time.TimeOfDay) -> Text {
  "{time_of_day.hour.zero_pad(2)}:{time_of_day.minute.zero_pad(2)}"
}

// Writes an instant as "2027-03-01 08:20", in UTC.
pub fn utc_text(instant: Instant) -> Text {
  "{utc_date(instant)} {hours_and_minutes(utc_time_of_day(instant))}"
}

const weekday_names = ["Monday", "Tuesday", "Wednesday", "Thursday", "Friday", "Saturday", "Sunday"]

pub fn weekday_name(date: time.Date) -> Str { weekday_names[date.weekday() - 1] }

pub fn month_name(date: time.Date) -> Str { time.month_names[date.month - 1] }

// Writes a date as "1 Mar".
fn day_and_month(date: time.Date) -> Text { "{date.day} {month_name(date).first_bytes(3)}" }

// Writes a date as "1 Mar 2027".
pub fn date_text(date: time.Date) -> Text { "{day_and_month(date)} {date.year}" }

// Writes a local time as "Mon 1 Mar 14:05 (UTC+05:45)".
pub fn local_text(local: LocalTime) -> Text {
  sign = if local.offset < 0 { "-" } else { "+" }
  minutes = local.offset.abs()
  offset = "UTC{sign}{(minutes / 60).zero_pad(2)}:{(minutes % 60).zero_pad(2)}"
  date = "{weekday_name(local.date).first_bytes(3)} {day_and_month(local.date)}"
  "{date} {hours_and_minutes(local.time_of_day)} ({offset})"
}

// Writes a length of time exactly, as in "2 days 1 minute".
pub fn span_text(seconds: Int) -> Text {
  counts = [
    (seconds / day, "day"),
    (seconds % day / hour, "hour"),
    (seconds % hour / minute, "minute"),
  ]

  counts.filter(((count, _)) => count > 0).map(((count, unit)) => count.with_noun(unit)).join(" ")
}
