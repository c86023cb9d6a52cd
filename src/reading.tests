import ./samples { date_line }

// Returns what's wrong with the sample once `from` is changed to `to`.
fn mistake_after(from: Str, to: Str) -> Text {
  _ = read_itinerary(date_line.replace(from, to)) catch e { return "{e.line else 0}: {e.message}" }
  "nothing"
}

test "an itinerary is read, with its times in UTC" {
  trip = read_itinerary(date_line)
  expect trip.title == "Yesterday in Honolulu"
  expect trip.postcard.name == "Sydney"
  expect clock.utc_text(trip.postcard.posted.instant) == "2027-03-06 22:00"
  expect trip.stops.map(stop => stop.name) == ["Auckland", "Honolulu"]
  expect trip.stops[1].place == Coordinates.of(21.31, -157.86)?.place()
  expect trip.stops[1].mail == 5 * 86_400
  expect clock.utc_text(trip.stops[1].arrive.instant) == "2027-03-10 05:45"
}

test "a file from Windows, with tabs, reads the same" {
  expect read_itinerary("\u{feff}" + date_line.replace("\n", "\r\n").replace(" ", "\t"))
    == read_itinerary(date_line)
}

test "a file is told by its first word however it's cut into pieces, and the rest isn't read" {
  (word, counts) = each(("postcard", true), ("stop", true), ("postcards", false), ("<svg", false))
  text = "\u{feff}\u{feff} # stop\r\n\n{word} " + "and so on ".repeat(9)
  var pieces = text.bytes.chunks(each(1..=5)).map(piece => copy piece).reversed()
  expect counts_as_itinerary(() => pieces.pop()) == counts
  expect pieces.sum(piece => piece.size) >= 80
}

test "the title and the last leave can be left out" {
  expect read_itinerary(date_line.replace("title", "#")).title == default_title
  expect read_itinerary(date_line.replace("leave  2027-03-20", "#")).stops[1].leave is none
}

test "times have to be in order in UTC, whatever the local clocks say" {
  expect mistake_after("2027-03-09 19:45", "2027-03-09 11:01") == "nothing"
  expect mistake_after("2027-03-09 19:45", "2027-03-09 11:00")
    == "16: she must arrive after she leaves Auckland, but in UTC she leaves at 2027-03-09 21:00"
      + " and arrives at 2027-03-09 21:00"
  expect mistake_after("2027-03-20 08:00 -10:00", "2027-03-09 19:45 -10:00") == "nothing"
  expect mistake_after("2027-03-20 08:00 -10:00", "2027-03-09 20:00 -09:00")
    == "17: she can't leave before she arrives, but in UTC she leaves at 2027-03-10 05:00"
      + " and arrives at 2027-03-10 05:45"
}

test "each mistake is reported with its line" {
  expect mistake_after("title", "name") == "1: expected `title`, `postcard` or `stop`"
  expect mistake_after("# The", "title") == "2: there can be only one `title`"
  expect mistake_after("# The", "at") == "2: a `title` has no `at` line"
  expect mistake_after("stop Auckland", "stop") == "7: `stop` needs a name after it"
  expect mistake_after("stop Auckland", "postcard X") == "7: there can be only one `postcard`"
  expect mistake_after("mail   4d", "") == "7: Auckland has no `mail` line"
  expect mistake_after("mail   4d", "post 4d") == "9: a `stop` has no `post` line"
  expect mistake_after("mail   4d", "at 1 2") == "9: Auckland already has its `at` line"
  expect mistake_after("4d", "4").starts_with("9: expected a delay")
  expect mistake_after("-36.85 174.76", "174.76 -36.85").starts_with("8: expected a latitude")
  expect mistake_after("12:00 +13:00", "12:00").starts_with("10: expected a real date")
  expect mistake_after("2027-03-07", "0000-01-01")
    == "5: in UTC that is outside the years 0 to 9999"
  expect mistake_after("leave  2027-03-10", "#")
    == "13: she never leaves Auckland: it needs a `leave` line"
}

test "a stop can have one `open` line, and nothing else can" {
  trip = read_itinerary(date_line + "\n\topen\t09:00   17:00 ")
  expect trip.stops.map(stop => stop.open) == [none, OpeningHours { first: 540, last: 1020 }]
  line = "\nopen 09:00 17:00"
  expect mistake_after("4d", "4d" + line + line) == "11: Auckland already has its `open` line"
  expect mistake_after("Sydney", "Sydney" + line) == "4: a `postcard` has no `open` line"
  expect mistake_after("4d", "4d\nopen").starts_with("10: expected two times")
}

// Each of these is in millionths of a degree. Stops are drawn close to a middle, and to the limit.
table Middle | north: Int  | east: Int {
  rome       | 41_900_000  | 12_500_000
  zero       | 0           | 0
  date_line  | -16_800_000 | 180_000_000
  north_pole | 89_750_000  | 45_000_000
  south_pole | -89_750_000 | -179_750_000
}

table Nudge | amount: Int {
  nothing   | 0
  least     | 1
  back      | -250_000
  past_back | -250_001
  forward   | 250_000
}

table Name   | text: Str {
  rome       | "Rome"
  lower_case | "rome"
  longer     | "Rome East"
}

data Lookup { name: Name, north: Nudge, east: Nudge }
data Written { name: Text, north: Int, east: Int }

fn Lookup.near(self, middle: Middle) -> Written {
  east = middle.east + @east.amount
  Written {
    name: @name.text,
    north: max(middle.north + @north.amount, -90_000_000),
    east: if east.abs() > 180_000_000 { east - east.sign() * 360_000_000 } else { east },
  }
}

fn Written.at(self) -> Text {
  "{(F64(@north) / 1e6).to_fixed(6)} {(F64(@east) / 1e6).to_fixed(6)}"
}

fn are_confusable(a: Written, b: Written) -> Bool {
  ways_round = [-360_000_000, 0, 360_000_000].map(lap => (a.east - b.east + lap).abs())
  is_same_place = a.north == b.north and (ways_round.has(0) or a.north.abs() == 90_000_000)
  a.name == b.name
    and not is_same_place
    and (a.north - b.north).abs() <= 500_000
    and ways_round.any(way => way <= 500_000)
}

fn line_of_mistake(text: Str) -> Int? {
  _ = read_itinerary(text) catch e { return e.line else 0 }
  none
}

test "a stop is refused just if an earlier one has its name, and nearly but not quite its place" (
  middle: Middle,
  first: Lookup,
  later: List<Lookup>,
) {
  stops = ([first] + later).map(lookup => lookup.near(middle))
  var text = "postcard Rome\nat {stops[0].at()}\nposted 2027-01-01 00:00 +00:00\n"
  for i, stop in stops {
    time = "{2027 + i}-01-01 00:00 +00:00"
    text += "stop {stop.name}\nmail 1d\nat {stop.at()}\narrive {time}\nleave {time}\n"
    if stops[..i].any(earlier => are_confusable(earlier, stop)) {
      expect line_of_mistake(text) == 6 + 5 * i
      return
    }

    expect line_of_mistake(text) is none
  }
}

expect read_itinerary("") fails Mistake { line: none, message: "there is no `postcard`" }

expect read_itinerary(date_line.cut_text("stop").0) fails Mistake {
  line: none,
  message: "there is no `stop`",
}
