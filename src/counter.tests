test "opening hours are two times of day" {
  expect parse_hours("08:30 17:05") == OpeningHours { first: 510, last: 1025 }
  expect parse_hours("00:00 23:59") == OpeningHours { first: 0, last: 1439 }
  expect parse_hours("12:00 12:01") == OpeningHours { first: 720, last: 721 }
}

test "opening hours have just two times, and the first is earlier" {
  expect parse_hours(each("", "09:00", "09:00-17:00", "09:00 to 17:00")) is none
  expect parse_hours(each("09:00 12:00 14:00 17:00", "09:00 17:00 +02:00")) is none
  expect parse_hours(each("17:00 09:00", "09:00 09:00")) is none
}

test "each time of opening hours is written as HH:MM, up to 23:59" {
  wrong = each("24:00", "09:60", "9:00", "09:0", "0900", "09.00", "09:00:00", "+9:00", "9:00Z")
  expect parse_hours(each("00:00 {wrong}", "{wrong} 23:59")) is none
}

test "the counter is open in its first minute and its last" {
  hours = OpeningHours { first: 540, last: 1020 }
  midnight = each(-day, 0, day)
  expect [539, 540, 1020, 1021].map(at => hours.wait_from(midnight + at * minute, 0) / minute)
    == [1, 0, 0, 959]
}

// This doesn't use `time.time_of_day`, which stands still outside the years 0 to 9999.
fn wall_clock(seconds: Int) -> Text {
  midnight = clock.utc_time_of_day(0)
  clock.hours_and_minutes(midnight.plus(Duration.from_seconds(seconds)))
}

test "the wait is what someone who watched the local clock would count" (
  hours: OpeningHours,
  instant: Instant,
  offset: time.Offset,
) {
  start = instant.floor_div(minute) * minute  // An itinerary has only whole minutes.
  (opens, closes) = (wall_clock(hours.first * minute), wall_clock(hours.last * minute))
  var waited = 0
  while not (opens <= wall_clock(start + offset * minute + waited) <= closes) { waited += minute }
  expect hours.wait_from(start, offset) == waited
}

test "the local clock may show a day before the calendar starts" {
  expect OpeningHours { first: 1, last: 785 }.wait_from(-62_167_172_820, -1428) == 0
}
