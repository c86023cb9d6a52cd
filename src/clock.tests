fn in_utc(text: Str) -> Text? { utc_text(try (try parse_local_time(text)).instant()) }

test "a local time is moved to UTC by its offset" {
  expect in_utc("2027-03-01 14:05 +05:45") == "2027-03-01 08:20"
  expect in_utc("2027-12-31 22:00 -03:30") == "2028-01-01 01:30"
  expect in_utc("2028-03-01 00:10 +00:30") == "2028-02-29 23:40"
  expect in_utc("2027-03-01 00:10 -00:30") == "2027-03-01 00:40"
  expect in_utc("1889-11-14 09:40 -04:56") == "1889-11-14 14:36"
}

test "clocks on the two sides of the date line can agree and be a day apart" {
  expect in_utc("2027-03-10 08:00 +14:00") == "2027-03-09 18:00"
  expect in_utc("2027-03-09 08:00 -10:00") == "2027-03-09 18:00"
}

test "a time that is incomplete, impossible or outside the calendar is refused" {
  expect in_utc(
    each(
      "",
      "2027-03-01 14:05",
      "2027-03-01 14:05 05:00",
      "2027-03-01 14:05 +24:00",
      "2027-03-01 14:05:30 +00:00",
      "2027-03-01 24:00 +00:00",
      "2027-02-29 12:00 +00:00",
      "9999-12-31 23:30 -01:00",
      "0000-01-01 00:30 +01:00",
    )
  ) is none
}

test "a delay is the sum of its parts" (days: u16, hours: u8, minutes: u8) {
  seconds = Int(days) * 86_400 + Int(hours) * 3600 + Int(minutes) * 60
  expect parse_delay("{days}d {hours}h {minutes}m") == Delay.of(seconds)
}

expect parse_delay("36h") == 129_600
expect parse_delay("1d30m") == 88_200

test "a delay needs units, and has to be more than nothing" {
  expect parse_delay(each("", "5", "d", "0m", "-1d", "1.5d", "1h 2d", "1d 1d", "3 days")) is none
  expect parse_delay(each("9999999d", "9223372036854775807d", "18446744073709551615m")) is none
}

expect parse_local_time("2027-03-01 14:05 -00:30").map(local => local_text(local))
  == "Mon 1 Mar 14:05 (UTC-00:30)"

expect span_text(2 * day + minute) == "2 days 1 minute"
expect span_text(25 * hour) == "1 day 1 hour"
