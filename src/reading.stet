// Reads an itinerary file, which README.md describes, and tells one from other files.
import streams { Buffer }
import ./clock
import ./counter { OpeningHours }
import ./itinerary { Itinerary, Postcard, Stop, Time }
import ./places { Coordinates }

// `line` is none if the mistake is in the file as a whole.
pub data Mistake { line: Int?, message: Text }

const default_title = "Postcard Chasing a Traveler"

const headings: List<Text> = ["title", "postcard", "stop"]

// A line of the file: a keyword, and the rest.
data Line { number: Int, keyword: Text, value: Text }

// A line that starts with title, postcard or stop, and the lines that belong to it.
data Block { heading: Line, details: List<Line> }

// Where a stop is said to be, and the words that say so.
data Mention { coordinates: Coordinates, written: Text }

pub fn read_itinerary(text: Str) -> Itinerary {
  var title: Text? = none, postcard: Postcard? = none, stops = List<Stop>()
  var mentions = Map<Text, List<Mention>>()
  for block in read_blocks(text) {
    match block.heading.keyword {
      "title" if title is none => {
        block.allow_only([])
        title = block.heading.value
      }
      "postcard" if postcard is none => postcard = read_postcard(block)
      "stop" => {
        edit namesakes = mentions.get_or_insert(block.heading.value, [])
        stops.push(read_stop(block, stops.last(), edit namesakes))
      }
      else => fail block.heading.mistake("there can be only one `{block.heading.keyword}`")
    }
  }

  sent = postcard else fail Mistake { line: none, message: "there is no `postcard`" }
  if stops.is_empty() { fail Mistake { line: none, message: "there is no `stop`" } }
  Itinerary { title: title else default_title, postcard: sent, stops }
}

fn read_blocks(text: Str) -> List<Block> {
  var blocks = List<Block>()
  for line in take read_lines(text) {
    if headings.has(line.keyword) {
      if line.value.is_empty() { fail line.mistake("`{line.keyword}` needs a name after it") }
      blocks.push(Block { heading: line, details: [] })
    } else {
      edit block = blocks.last() else fail line.mistake("expected `title`, `postcard` or `stop`")
      block.details.push(line)
    }
  }

  blocks
}

// Leaves out blank lines and comments.
fn read_lines(text: Str) -> List<Line> {
  var input = Buffer.new(), lines = List<Line>(), number = 1
  input.push(text)
  skip_byte_order_marks(edit input, () => none)
  loop {
    number += skip_to_word(edit input, () => none)
    written = text[input.position()..].cut('\n').0
    words = written.words().list()
    keyword = words.first() else return lines
    lines.push(Line { number, keyword, value: words[1..].join(" ") })
    input.skip(written.size)
  }
}

// A file counts if it's marked as UTF-16, or if its first word is a heading. A film can be huge,
// and all on one line, so this takes no more pieces from `source` than it has to.
pub fn counts_as_itinerary<E>(source: fn() -> List<u8>? fails E) -> Bool {
  var input = Buffer.new()
  _ = input.fill(2, source)
  if input.buffered() is [0xff, 0xfe, ..] | [0xfe, 0xff, ..] { return true }
  skip_byte_order_marks(edit input, source)
  _ = skip_to_word(edit input, source)
  headings.any(heading => {
    _ = input.fill(heading.size + 1, source)  // The next byte shows whether the word ends there.
    input.buffered().words().first() == heading.bytes
  })
}

const byte_order_mark = "\u{feff}"
const max_byte_order_marks = 2  // An editor may add one to a file that has one already.

fn skip_byte_order_marks<E>(edit input: Buffer, source: fn() -> List<u8>? fails E) {
  for _ in 0..max_byte_order_marks {
    _ = input.fill(byte_order_mark.size, source)
    if input.buffered().starts_with(byte_order_mark) { input.skip(byte_order_mark.size) }
  }
}

// Passes over white space and comment lines, and returns how many lines have ended.
fn skip_to_word<E>(edit input: Buffer, source: fn() -> List<u8>? fails E) -> Int {
  var lines_ended = 0, is_in_comment = false
  while input.fill(1, source) > 0 {
    rest = input.buffered()
    if is_in_comment or rest[0] == '#' {
      end = rest.find_or_end('\n')
      is_in_comment = end == rest.size
      input.skip(end)
    } else {
      blanks = rest.find_where(byte => not byte.is_space()) else rest.size
      if blanks == 0 { break }
      lines_ended += rest[..blanks].count(byte => byte == '\n')
      input.skip(blanks)
    }
  }

  lines_ended
}

fn read_postcard(block: Block) -> Postcard {
  block.allow_only(["at", "posted"])
  Postcard {
    name: block.heading.value,
    place: block.required("at").coordinates().place(),
    posted: block.required("posted").time(),
  }
}

// Takes the earlier stops of the same name, and adds this one to them.
fn read_stop(block: Block, previous: Stop?, edit namesakes: List<Mention>) -> Stop {
  block.allow_only(["at", "mail", "open", "arrive", "leave"])
  name = block.heading.value
  at_line = block.required("at")
  coordinates = at_line.coordinates()
  mail = block.required("mail").delay()
  open = block.optional("open")?.hours()
  arrive = read_arrival(block, previous)
  leave = read_departure(block, arrive)

  // If a namesake is nearly in this place, the card could seem to miss her in the town she's in.
  if namesakes.first_where(other => other.coordinates.nearly_match(coordinates)) is some(other) {
    fail at_line.mistake(
      "{name} was at {other.written} before, so use the same coordinates or different names"
    )
  }

  namesakes.push_unique(Mention { coordinates, written: at_line.value })
  Stop { name, place: coordinates.place(), mail, arrive, leave, open }
}

fn read_arrival(stop: Block, previous: Stop?) -> Time {
  line = stop.required("arrive")
  arrive = line.time()
  before = previous else return arrive
  left = before.leave
    else fail stop.heading.mistake("she never leaves {before.name}: it needs a `leave` line")
  if arrive.instant <= left.instant {
    fail line.mistake("she must arrive after she leaves {before.name}, but {in_utc(left, arrive)}")
  }

  arrive
}

fn read_departure(stop: Block, arrive: Time) -> Time? {
  line = try stop.optional("leave")
  leave = line.time()
  if leave.instant < arrive.instant {
    fail line.mistake("she can't leave before she arrives, but {in_utc(leave, arrive)}")
  }

  leave
}

// Local times that look right can be out of order, so a message about order shows the true ones.
fn in_utc(leave: Time, arrive: Time) -> Text {
  "in UTC she leaves at {clock.utc_text(leave.instant)}"
    + " and arrives at {clock.utc_text(arrive.instant)}"
}

fn Block.allow_only(self, keywords: [Str]) {
  for index, line in @details {
    if not keywords.any(keyword => keyword == line.keyword) {
      fail line.mistake("a `{@heading.keyword}` has no `{line.keyword}` line")
    }

    if @details[..index].any(earlier => earlier.keyword == line.keyword) {
      fail line.mistake("{@heading.value} already has its `{line.keyword}` line")
    }
  }
}

fn Block.optional(self, keyword: Str) -> Line? {
  @details.first_where(line => line.keyword == keyword)
}

fn Block.required(self, keyword: Str) -> Line {
  @optional(keyword) else fail @heading.mistake("{@heading.value} has no `{keyword}` line")
}

fn Line.coordinates(self) -> Coordinates {
  places.parse_coordinates(@value) else fail @mistake(
    "expected a latitude from -90 to 90 and a longitude from -180 to 180, as in 38.72 -9.14"
  )
}

fn Line.time(self) -> Time {
  local = clock.parse_local_time(@value) else fail @mistake(
    "expected a real date, a local time and its offset from UTC, as in 2027-03-01 14:05 +01:00"
  )
  Time.of(local) else fail @mistake("in UTC that is outside the years 0 to 9999")
}

fn Line.delay(self) -> clock.Delay {
  clock.parse_delay(@value)
    else fail @mistake("expected a delay from a minute to 10,000 years, as in 6d or 2d 4h 30m")
}

fn Line.hours(self) -> OpeningHours {
  counter.parse_hours(@value) else fail @mistake(
    "expected two times from 00:00 to 23:59, with the earlier first, as in 09:00 17:00"
  )
}

fn Line.mistake(self, message: Str) -> Mistake { Mistake { line: @number, message } }
