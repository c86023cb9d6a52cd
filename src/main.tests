// These tests run the real main on a simulated machine.
import file_details
import server/scenarios { CommandResult, read_file, read_file_bytes, run_command, write_file }
import ./samples { date_line, rome }

fn with_tool(scene: fn()) {
  scenarios.run(main, autostart: false, files: [("trip", date_line)], scene)
}

fn refusal(exit_code: u8, message: Str) -> CommandResult {
  CommandResult { exit_code, stderr: "postcard: {message}\n" }
}

const date_line_log = """
  2027-03-04 23:00 UTC  She reaches Auckland: local time Fri 5 Mar 12:00 (UTC+13:00)
  2027-03-06 22:00 UTC  The card is posted in Sydney: local time Sun 7 Mar 09:00 (UTC+11:00)
  2027-03-09 21:00 UTC  She leaves Auckland: local time Wed 10 Mar 10:00 (UTC+13:00)
  2027-03-10 05:45 UTC  She reaches Honolulu: local time Tue 9 Mar 19:45 (UTC-10:00)
  2027-03-10 22:00 UTC  The card misses her in Auckland: 1 day 1 hour late, on to Honolulu
  2027-03-15 22:00 UTC  She gets the card in Honolulu: 9 days after posting
  2027-03-20 18:00 UTC  She leaves Honolulu: local time Sat 20 Mar 08:00 (UTC-10:00)

  """

test "the log is printed or saved" with scenarios {
  with_tool(() => {
    expect run_command("trip --log") == CommandResult { stdout: date_line_log }
    expect run_command("--log -o log", input: date_line) == CommandResult {}
    expect read_file("log") == date_line_log
    expect run_command("--log", input: porto) == CommandResult { stdout: porto_log }
  })
}

const readme: [u8] = embed "../README.md"

test "the README's itinerary makes a film, and gives the log that's shown there" with scenarios {
  with_tool(() => {
    [_, itinerary, _, _, _, log, ..] = readme.utf8_lossy()
        .split_text("```\n")
        .map(part => copy part)
      else panic("it shows an itinerary, some commands and a log")
    write_file("trip.txt", itinerary)
    expect run_command("trip.txt -o trip.svg") == CommandResult {}
    expect run_command("trip.txt --log") == CommandResult { stdout: log }
  })
}

test "the film is printed or saved, and is as long as was asked" with scenarios {
  with_tool(() => {
    printed = run_command("trip --seconds 13")
    expect printed.exit_code == 0 and printed.stdout.starts_with("<svg ")
    expect printed.stdout.count("dur='13s'") == printed.stdout.count("<animate")
    expect run_command("trip --seconds 13 -o film.svg") == CommandResult {}
    expect read_file("film.svg") == printed.stdout
  })
}

test "--zoom is a whole number from 1 to 30, is 20 by default, and doesn't change the log"
    with scenarios {
  with_tool(() => {
    for wrong in ["0", "31", "-1", "2.5", "near", ""] {
      result = run_command("trip --zoom {wrong}")
      expect result.exit_code == 2 and result.stdout == "" and result.stderr.contains("zoom")
    }

    local = porto.replace("51.51 -0.13", "41.55 -8.43")
    films = ["", "--zoom 20", "--zoom 1", "--zoom 19", "--zoom 30"].map(
      options => run_command(options, input: local)
    )
    expect films.all(result => result.exit_code == 0)
    expect films[0] == films[1] and films[2..].all(result => result != films[0])
    expect run_command("trip --zoom 12 --log") == CommandResult { stdout: date_line_log }
  })
}

test "each failure has its message and its exit code" with scenarios {
  with_tool(() => {
    write_file("latin1", [0xe9])
    expect run_command("latin1") == refusal(1, "the itinerary isn't UTF-8 text")
    expect run_command("", input: "") == refusal(1, "there is no `postcard`")
    expect run_command("", input: "\nstop A") == refusal(1, "line 2: A has no `at` line")
    expect run_command("", input: date_line.replace("5d", "3000000d"))
      == refusal(1, "the card would still be in the mail after the year 9999")
    expect run_command("trip --seconds 12") == refusal(2, "this story needs at least 13 seconds")
    expect run_command("x") == refusal(2, "\"x\": no such file or folder")
    expect run_command("trip -o no/out") == refusal(3, "\"no/out\": no such file or folder")
  })
}

test "opening hours are kept, and wrong ones are refused with their line" with scenarios {
  with_tool(() => {
    expect run_command("-o film.svg", input: rome) == CommandResult {}
    expect read_file("film.svg") is some(svg) and svg.contains(">7 May 2027 · never forwarded<")
    message =
      "line 8: expected two times from 00:00 to 23:59, with the earlier first, as in 09:00 17:00"
    for wrong in ["17:00 09:00", "09:00 24:00"] {
      expect run_command("--log", input: rome.replace("09:00 17:00", wrong)) == refusal(1, message)
    }
  })
}

const two_romes = """
  postcard London
    at 51.51 -0.13
    posted 2027-05-02 10:00 +01:00
  stop Rome
    at 41.90 12.50
    mail 7d 16h
    arrive 2027-05-01 12:00 +02:00
    leave 2027-05-04 09:00 +02:00
  stop Naples
    at 40.85 14.27
    mail 2d
    arrive 2027-05-04 11:00 +02:00
    leave 2027-05-08 09:00 +02:00
  stop Rome
    at 41.90 12.49
    mail 2d
    arrive 2027-05-08 11:00 +02:00
    leave 2027-05-12 09:00 +02:00
  """

const two_taveunis = """
  postcard Suva
    at -18.14 178.44
    posted 2027-08-02 09:00 +12:00
  stop Taveuni
    at -16.80 179.75
    mail 4d
    arrive 2027-08-01 15:00 +12:00
    leave 2027-08-05 08:00 +12:00
  stop Taveuni
    at -16.30 -179.75
    mail 2d
    arrive 2027-08-05 11:00 +12:00
  """

test "a town that's given twice, at nearly the same place, is refused" with scenarios {
  with_tool(() => {
    advice = "use the same coordinates or different names"
    expect run_command(each("--log", ""), input: two_romes)
      == refusal(1, "line 15: Rome was at 41.90 12.50 before, so {advice}")
    expect run_command("--log", input: two_taveunis)
      == refusal(1, "line 10: Taveuni was at -16.80 179.75 before, so {advice}")
  })
}

test "the journal says when she left before the counter opened" with scenarios {
  with_tool(() => {
    expect run_command("", input: rome.replace("05-10 09:00", "05-07 08:00")).stdout
      .contains(">she left 1 hour before the counter opened, with no next stop</text>")
  })
}

const rome_and_roma = """
  postcard London
    at 51.51, -0.13
    posted 2027-05-02 10:00 +01:00
  stop Rome
    at 41.90, 12.50
    mail 7d
    arrive 2027-05-01 12:00 +02:00
    leave 2027-05-04 09:00 +02:00
  stop Naples
    at 40.85,14.27
    mail 2d
    arrive 2027-05-04 11:00 +02:00
    leave 2027-05-08 09:00 +02:00
  stop Roma
    at 41.9 12.5
    mail 2d
    arrive 2027-05-08 11:00 +02:00
  """

test "a place is the same however its coordinates are written, and whatever it's called"
    with scenarios {
  with_tool(() => {
    log = """
      2027-05-01 10:00 UTC  She reaches Rome: local time Sat 1 May 12:00 (UTC+02:00)
      2027-05-02 09:00 UTC  The card is posted in London: local time Sun 2 May 10:00 (UTC+01:00)
      2027-05-04 07:00 UTC  She leaves Rome: local time Tue 4 May 09:00 (UTC+02:00)
      2027-05-04 09:00 UTC  She reaches Naples: local time Tue 4 May 11:00 (UTC+02:00)
      2027-05-08 07:00 UTC  She leaves Naples: local time Sat 8 May 09:00 (UTC+02:00)
      2027-05-08 09:00 UTC  She reaches Roma: local time Sat 8 May 11:00 (UTC+02:00)
      2027-05-09 09:00 UTC  She gets the card in Rome: 7 days after posting

      """
    expect run_command("--log", input: rome_and_roma) == CommandResult { stdout: log }
  })
}

const basel = """
  postcard Paris
    at 48.86 2.35
    posted 2027-09-01 08:15 +02:00
  stop Basel
    at 47.56 7.59
    mail 1d 6h
    arrive 2027-09-02 14:15 +02:00
    leave 2027-09-02 14:15 +02:00
  """

test "a stay of no time is long enough to get the card, and its events take a second each"
    with scenarios {
  with_tool(() => {
    write_file("basel.txt", basel)
    log = """
      2027-09-01 06:15 UTC  The card is posted in Paris: local time Wed 1 Sep 08:15 (UTC+02:00)
      2027-09-02 12:15 UTC  She reaches Basel: local time Thu 2 Sep 14:15 (UTC+02:00)
      2027-09-02 12:15 UTC  She gets the card in Basel: 1 day 6 hours after posting
      2027-09-02 12:15 UTC  She leaves Basel: local time Thu 2 Sep 14:15 (UTC+02:00)

      """
    expect run_command("basel.txt --log") == CommandResult { stdout: log }
    expect run_command("basel.txt --seconds 9")
      == refusal(2, "this story needs at least 10 seconds")
  })
}

test "an itinerary with two byte order marks, CR LF and tabs is read, and is kept" with scenarios {
  with_tool(() => {
    oslo = "\u{feff}\u{feff}# Saved twice\r\n\r\n"
      + "postcard Leith\r\n\tat\t55.98 -3.17\r\nposted 2027-02-26 17:00 +00:00\r\n"
      + "stop Oslo\r\n\tat\t59.91 10.75\r\nmail 36h\r\narrive 2027-03-01 07:30 +01:00\r\n"
    log = """
      2027-02-26 17:00 UTC  The card is posted in Leith: local time Fri 26 Feb 17:00 (UTC+00:00)
      2027-02-28 05:00 UTC  The card waits in Oslo: 1 day 1 hour 30 minutes early
      2027-03-01 06:30 UTC  She reaches Oslo: local time Mon 1 Mar 07:30 (UTC+01:00)
      2027-03-01 06:30 UTC  She gets the card in Oslo: 2 days 13 hours 30 minutes after posting

      """
    expect run_command("--log", input: oslo) == CommandResult { stdout: log }
    check_is_kept(oslo, "", input: basel)
  })
}

const pole = """
  postcard Hobart
    at -42.88 147.33
    posted 2027-12-01 11:00 +11:00
  stop Pole
    at -90 139
    mail 9d
    arrive 2027-12-02 13:00 +13:00
    leave 2027-12-04 13:00 +13:00
  stop McMurdo
    at -77.85 166.67
    mail 2d
    arrive 2027-12-04 16:00 +13:00
    leave 2027-12-09 10:00 +13:00
  stop Pole
    at -90 139.2
    mail 2d
    arrive 2027-12-09 13:00 +13:00
  """

test "a pole is one place at any longitude, but a namesake just off it is refused" with scenarios {
  with_tool(() => {
    log = """
      2027-12-01 00:00 UTC  The card is posted in Hobart: local time Wed 1 Dec 11:00 (UTC+11:00)
      2027-12-02 00:00 UTC  She reaches Pole: local time Thu 2 Dec 13:00 (UTC+13:00)
      2027-12-04 00:00 UTC  She leaves Pole: local time Sat 4 Dec 13:00 (UTC+13:00)
      2027-12-04 03:00 UTC  She reaches McMurdo: local time Sat 4 Dec 16:00 (UTC+13:00)
      2027-12-08 21:00 UTC  She leaves McMurdo: local time Thu 9 Dec 10:00 (UTC+13:00)
      2027-12-09 00:00 UTC  She reaches Pole: local time Thu 9 Dec 13:00 (UTC+13:00)
      2027-12-10 00:00 UTC  She gets the card in Pole: 9 days after posting

      """
    expect run_command("--log", input: pole) == CommandResult { stdout: log }
    expect run_command("--log", input: pole.replace("-90 139.2", "-89.9 139.2")) == refusal(
      1,
      "line 15: Pole was at -90 139 before, so use the same coordinates or different names",
    )
  })
}

const westward = """
  postcard Sydney
    at -33.87 151.21
    posted 2027-03-07 09:00 +11:00
  stop Honolulu
    at 21.31 -157.86
    mail 5d
    arrive 2027-03-05 12:00 -10:00
    leave 2027-03-10 10:00 -10:00
  stop Auckland
    at -36.85 174.76
    mail 4d
    arrive 2027-03-10 19:00 +13:00
  """

test "a hop west over the date line is refused if only its local times are in order"
    with scenarios {
  with_tool(() => {
    message = "line 12: she must arrive after she leaves Honolulu,"
      + " but in UTC she leaves at 2027-03-10 20:00 and arrives at 2027-03-10 06:00"
    expect run_command("--log", input: westward) == refusal(1, message)
  })
}

test "a run that fails leaves files alone" with scenarios {
  with_tool(() => {
    expect run_command("trip -o ./trip") == refusal(3, "--out is an itinerary")
    expect run_command("-o trip", input: "nonsense").exit_code == 1
    expect read_file("trip") == date_line
  })
}

test "an itinerary that's piped in isn't replaced" with scenarios {
  with_tool(() => {
    expect run_command("--log -o trip", input: date_line) == refusal(3, "--out is an itinerary")
    expect read_file("trip") == date_line
  })
}

const porto = """
  title Porto Weekend
  postcard London
    at 51.51 -0.13
    posted 2027-06-01 10:00 +01:00
  stop Porto
    at 41.15 -8.61
    mail 3d
    arrive 2027-06-03 18:00 +01:00
  """

const porto_log = """
  2027-06-01 09:00 UTC  The card is posted in London: local time Tue 1 Jun 10:00 (UTC+01:00)
  2027-06-03 17:00 UTC  She reaches Porto: local time Thu 3 Jun 18:00 (UTC+01:00)
  2027-06-04 09:00 UTC  She gets the card in Porto: 3 days after posting

  """

fn check_is_kept(contents: [u8], arguments: Str, input: Str = "") {
  write_file("out", contents)
  result = run_command("{arguments} -o out", input: input)
  expect result == refusal(3, "--out is an itinerary")
  expect read_file_bytes("out") == contents
}

test "--out doesn't replace another itinerary, or one that's edited on its way in" with scenarios {
  with_tool(() => {
    check_is_kept(porto, "trip")
    check_is_kept(porto, "", input: porto.replace("3d", "4d"))
  })
}

// In these tables, a ? stands for a byte that isn't UTF-8.
table Filler          | text: Str {
  space               | " "
  tab                 | "\t"
  new_line            | "\n"
  carriage_return     | "\r"
  form_feed           | "\u{c}"
  bare_comment        | "#\n"
  comment             | "# stop in M?laga\r\n"
  comment_with_return | "#\rtitle A\n"
}

table FirstWord  | text: Str       | counts: Bool {
  title          | "title"         | true
  postcard       | "postcard"      | true
  stop           | "stop"          | true
  longer         | "postcards"     | false
  shorter        | "sto"           | false
  capital        | "Title"         | false
  damaged        | "stop?"         | false
  with_hash      | "stop#"         | false
  no_break_space | "stop\u{a0}A"   | false
  vertical_tab   | "\u{b}stop"     | false
  late_mark      | " \u{feff}stop" | false
  detail         | "at"            | false
  film           | "<svg"          | false
}

table Rest     | text: Str {
  nothing      | ""
  mistake      | " A\nat 91\n"
  not_text     | "\t??\u{0}"
  another_line | "\r\nstop A\n"
}

type Marks = Int where 0 <= it <= 3

fn with_bad_bytes(text: Str) -> List<u8> {
  text.bytes.map(byte => if byte == '?' { 0xff } else { byte })
}

fn check_is_replaced(contents: [u8]) {
  write_file("out", contents)
  expect run_command("trip --log -o out") == CommandResult {}
  expect read_file("out") == date_line_log
}

test "a file is kept just if its first word is title, postcard or stop" (
  marks: Marks,
  fillers: List<Filler>,
  rest: Rest,
  is_log: Bool,
) with scenarios {
  with_tool(() => {
    start = "\u{feff}".repeat(marks) + fillers.map(filler => filler.text).join("")
    for word in FirstWord.all {
      contents = with_bad_bytes(start + word.text + rest.text)
      if word.counts and marks <= 2 {
        check_is_kept(contents, if is_log { "trip --log" } else { "trip" })
      } else {
        check_is_replaced(contents)
      }
    }

    check_is_replaced(with_bad_bytes(start))
    check_is_replaced(with_bad_bytes(start + "# stop"))
  })
}

test "whatever may come before an itinerary that's read may come before one that's kept" (
  marks: Marks,
  fillers: List<Filler>,
) with scenarios {
  with_tool(() => {
    text = "\u{feff}".repeat(marks) + fillers.map(filler => filler.text).join("") + porto
    if run_command("--log", input: text).exit_code == 0 {
      check_is_kept(text, "--log", input: text)
      check_is_kept(text, "trip --log")
    } else {
      check_is_replaced(text)
    }
  })
}

// A file is read in pieces, of which the first has 4,096 bytes.
test "the first word is found however far in it is" with scenarios {
  with_tool(() => {
    start = each("#", " ").repeat(each(4087, 4090, 4095, 100_000)) + "\n"
    check_is_kept(start + "postcard", "trip")
    check_is_replaced(start + "postcards")
  })
}

test "a draft is kept, but notes and an old log are replaced" with scenarios {
  with_tool(() => {
    draft = "\u{feff}# Next spring, dates to come\n\n  stop Seville\n  at 37.39\n"
    check_is_kept(draft, "trip --log")
    check_is_replaced("stopover ideas\nstop in Vigo?\n")
    check_is_replaced(date_line_log)
  })
}

// The text has to be ASCII.
fn in_utf16(text: Str, is_big_endian: Bool) -> List<u8> {
  var bytes = List<u8>()
  for unit in [u16(0xfeff)] + text.bytes.map(byte => u16(byte)) {
    if is_big_endian { bytes.put_be16(unit) } else { bytes.put_le16(unit) }
  }

  bytes
}

test "an itinerary that was saved as UTF-16 is kept, though it can't be read" with scenarios {
  with_tool(() => {
    check_is_kept(in_utf16(porto, is_big_endian: each(true, false)), "trip")
    expect run_command("out") == refusal(1, "the itinerary isn't UTF-8 text")
  })
}

test "a file that starts with either UTF-16 mark is kept, whatever follows, and a near miss isn't" (
  rest: List<u8>,
  is_log: Bool,
) with scenarios {
  with_tool(() => {
    for mark in [[u8(0xff), 0xfe], [0xfe, 0xff]] {
      check_is_kept(concat([mark, rest]), if is_log { "trip --log" } else { "trip" })
      check_is_replaced(mark[..1])
      check_is_replaced(concat([mark[..1], mark[..1], rest]))
      check_is_replaced(concat([each(" ", "\u{0}", "\u{feff}"), mark, rest]))
    }
  })
}

test "a file that can be written but not read is kept, unless it's empty" with scenarios {
  with_tool(() => {
    contents = each(porto, "")
    write_file("out", contents)
    scenarios.main_host().run_function(() => file_details.chmod("out", 0o200))
    result = run_command("trip --log -o out")
    expect result.exit_code == if contents.is_empty() { 0 } else { 3 }
    expect read_file("out") == if contents.is_empty() { date_line_log } else { contents }
  })
}

test "a crash or a failing disk leaves the old output or the new, never a part" with scenarios {
  with_tool(() => {
    write_file("log", "an earlier log")
    scenarios.check_all_or_nothing("trip --log -o log")
  })
}

test "a damaged itinerary is read or refused, with no panic" (position: u16, new_byte: u8?) {
  var input = copy each(date_line, rome).bytes
  index = Int(position) % input.size
  if new_byte is some(byte) { input[index] = byte } else { input.truncate(index) }
  story = Story(reading.read_itinerary(input.utf8_lossy())) catch _ { return }
  expect story.log().lines().size == story.events.size
}
