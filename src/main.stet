import cli
import io
import system
import ./chase { PastCalendar }
import ./film
import ./pacing { Seconds }
import ./reading { Mistake }
import ./scene { Scene }
import ./story { Story }
import ./zoom { Limit, default_limit }

// Draws a journey, and the postcard that is forwarded after it, as an animated SVG.
data Options {
  itinerary: cli.File?,         // the stops and mailing delays, or standard input if left out
  out: cli.File?,               // save to this file, and print nothing
  seconds: Seconds?,            // make the film this long, and not as long as its story needs
  zoom: Limit = default_limit,  // magnify the globe at most this many times
  log: Bool,                    // list the events as text, in place of the film
}

Options is cli.Cli { itinerary as "ITINERARY", out as "-o --out FILE" }

// The ways that a run can fail. Each one holds the message for the user.
type Failure = bad_itinerary(Text) | too_short(Text) | read_failed(Text) | write_failed(Text)

fn read_story(bytes: [u8]) -> Story {
  text = bytes.utf8() else fail Failure.bad_itinerary("the itinerary isn't UTF-8 text")
  Story(reading.read_itinerary(text)) catch e {
    fail Failure.bad_itinerary(match e {
      Mistake { line: some(line), message } => "line {line}: {message}"
      Mistake { line: none, message } => message
      PastCalendar(_) => "the card would still be in the mail after the year 9999"
    })
  }
}

fn draw(take story: Story, seconds: Seconds?, limit: Limit) -> Text {
  scene = Scene(story, seconds, limit) catch e {
    fail Failure.too_short("this story needs at least {e.seconds_needed} seconds")
  }

  film.draw(scene)
}

// Only a regular file counts by what it holds, but the input may also be a named pipe or a device.
fn would_replace_itinerary(options: Options) -> Bool {
  out = options.out?.path() else return false
  if options.itinerary is some(named) and io.is_same_file(named.path(), out) { return true }
  found = io.stat(out) else return false
  if found.kind != :file or found.size == 0 { return false }
  var file = io.reader(out)
  reading.counts_as_itinerary(() => file.next())
}

fn check_output(options: Options) {
  if would_replace_itinerary(options) { fail Failure.write_failed("--out is an itinerary") }
}

fn run(options: Options) {
  claim before io.save_or_print(_, _) { last would_replace_itinerary returned false }
  claim after draw(_, _, _) returned _ { would_replace_itinerary called }
  claim never uses files except [files.read, io.save_or_print]

  input = io.reader_or_stdin(options.itinerary?.path()).read_all() catch e {
    fail Failure.read_failed("{e}")
  }

  story = read_story(input)
  {
    check_output(options)
    output = if options.log { story.log() } else { draw(story, options.seconds, options.zoom) }
    check_output(options)  // Drawing can take long enough for someone to save an itinerary there.
    io.save_or_print(options.out?.path(), add => add(output))
  } catch io.Error(e) {
    fail Failure.write_failed("{e}")
  }
}

// Prints the message on standard error, with any control characters escaped, and returns the code.
fn report_error(exit_code: u8, message: Str) -> u8 {
  io.report(exit_code, "postcard: {system.unquoted_line(message)}")
}

fn main() -> u8 {
  options = cli.read<Options>("postcard") catch e { return cli.report(e) }
  run(options) catch failure {
    return match failure {
      :bad_itinerary(message) => report_error(1, message)
      :too_short(message) | :read_failed(message) => report_error(2, message)
      :write_failed(message) => report_error(3, message)
    }
  }

  0
}
