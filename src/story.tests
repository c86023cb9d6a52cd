import ./samples { date_line, trip_of }

fn log_of(text: Str) -> Text { Story(trip_of(text)).log() }

test "a card that is early says how long it will wait" {
  expect log_of(date_line.replace("4d", "3d").replace("5d", "1h"))
    .contains("2027-03-09 23:00 UTC  The card waits in Honolulu: 6 hours 45 minutes early\n")
}

test "a card that never catches her is unclaimed" {
  expect log_of(date_line.replace("5d", "20d"))
    .ends_with("The card is unclaimed in Honolulu: 10 days 4 hours late, with no next stop\n")
}

test "lateness counts from her last visit" {
  text = date_line.replace("21.31 -157.86", "-36.85 174.76").replace("4d", "14d")
  expect log_of(text).contains("The card misses her in Auckland: 4 hours late")
}

test "a name can't send commands to a terminal" {
  expect log_of(date_line.replace("Sydney", "\u{1b}[2J")).contains("posted in \u{fffd}[2J:")
}
