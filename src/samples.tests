// Samples and helpers that several modules' tests share.
import random
import vectors { vec2 }
import ./clock
import ./itinerary { Itinerary }
import ./labels { Name }
import ./places { Coordinates, Place }
import ./reading
import ./rim { Flat }
import ./sphere

pub fn trip_of(text: Str) -> Itinerary {
  reading.read_itinerary(text) catch e { panic("a sample has a mistake: {e.message}") }
}

pub fn place_at(east: Int) -> Place {
  Coordinates.of(0, F64(east))?.place() else panic("that's a longitude")
}

// A town whose dot is at this pixel. Two are in one place unless they differ in `east`.
pub fn town(text: Str, x: F64, y: F64, east: Int = 0) -> labels.Town {
  labels.Town { name: Name { text, place: place_at(east) }, at: vec2(x, y) }
}

// She lands in Honolulu on the day before she left Auckland, by the local calendars.
pub const date_line = """
  title Yesterday in Honolulu
  # The card is a day too late for Auckland.
  postcard Sydney
    at     -33.87 151.21
    posted 2027-03-07 09:00 +11:00

  stop Auckland
    at     -36.85 174.76
    mail   4d
    arrive 2027-03-05 12:00 +13:00
    leave  2027-03-10 10:00 +13:00

  stop Honolulu
    at     21.31 -157.86
    mail   5d
    arrive 2027-03-09 19:45 -10:00
    leave  2027-03-20 08:00 -10:00
  """

// The card lands at 18:30 on 6 May, when the counter is shut.
pub const rome = """
  title Roman Holiday
  postcard London
    at 51.51 -0.13
    posted 2027-05-02 10:00 +01:00
  stop Rome
    at 41.90 12.50
    mail 4d 7h 30m
    open 09:00 17:00
    arrive 2027-05-01 12:00 +02:00
    leave 2027-05-10 09:00 +02:00
  """

// This can follow `rome`, if she leaves there by the morning of 7 May.
pub const then_naples = "\nstop Naples\nat 40.85 14.27\nmail 1d\narrive 2027-05-07 11:00 +02:00\n"

// Generated trips use a few awkward places and whole hours, so that returns and ties are common.
pub table Town | at: Str        | offset: Int {
  madrid       | "40.4 -3.7"    | 1
  toledo       | "39.9 -4"      | 2
  weber        | "-40.4 176.3"  | 13  // This is exactly opposite Madrid.
  apia         | "-13.8 -171.8" | 14
  pago_pago    | "-14.3 -170.7" | -11
  quito        | "0 -78.5"      | -5
  north_pole   | "90 0"         | 0
}

pub type Hours = Int where 0 <= it <= 6

// The first and last hours on the town's clock at which its counter is open.
pub data Counter { opens: Int, closes: Int } where 0 <= opens < closes <= 23

fn Counter.line(self) -> Text { "open {@opens.zero_pad(2)}:00 {@closes.zero_pad(2)}:00\n" }

pub data Visit { town: Town, travel: Hours, stay: Hours, mail: Hours, counter: Counter? = none }

pub data Plan { sender: Town, posted: Hours, first: Visit, later: List<Visit>, stays_on: Bool }

// This is for tests that draw a whole film.
pub type ShortPlan = Plan where it.later.size <= 3

// Hour 0 of every plan, which is 20:00 UTC on the last day of 2027.
pub const plan_start = 1_830_283_200

pub fn Plan.visits(self) -> List<Visit> { [@first] + @later }

// Travel and mail take at least an hour, and mail is slower than she is.
pub fn Plan.text(self) -> Text {
  var text = "postcard {@sender.name}\nat {@sender.at}\nposted {@sender.local_time(@posted)}\n"
  var hour = 0
  for index, visit in @visits() {
    hour += visit.travel + 1
    text += "stop {visit.town.name}\nat {visit.town.at}\nmail {visit.mail * 2 + 1}h\n"
    text += "arrive {visit.town.local_time(hour)}\n"
    if visit.counter is some(counter) { text += counter.line() }
    hour += visit.stay
    if index < @later.size or not @stays_on { text += "leave {visit.town.local_time(hour)}\n" }
  }

  text
}

fn Town.local_time(self, hour: Int) -> Text {
  sign = if @offset < 0 { "-" } else { "+" }
  "{clock.utc_text(plan_start + (hour + @offset) * 3600)} {sign}{@offset.abs().zero_pad(2)}:00"
}

pub data Spot { north: Int, east: Int } where -90 <= north <= 90, -180 <= east <= 180

pub fn Spot.point(self) -> sphere.Point { sphere.point(F64(@north), F64(@east)) }

pub type StopCount = Int where 1 <= it <= 60
pub type Degrees = Int where 0 <= it <= 180

// A trip whose towns are scattered up to `reach` from the middle, with a third of them just that
// far. The card catches her at stop `caught_at`, if she has that many.
pub data Tour { middle: Spot, reach: Degrees, stops: StopCount, caught_at: StopCount, seed: u8 }

pub fn Tour.text(self) -> Text {
  var rng = random.new(@seed)
  var text = "postcard Home\nat {@draw_place(edit rng)}\nposted {utc_time(0)}\n"
  for stop in 1..=@stops {
    text += "stop Town {stop}\nat {@draw_place(edit rng)}\n"
    text += "mail {if stop == @caught_at { 12 } else { 24 }}h\n"
    text += "arrive {utc_time(24 * stop - 18)}\n"
    text += "leave {utc_time(24 * stop - 6)}\n"
  }

  text
}

fn Tour.draw_place(self, edit rng: random.Rng) -> Text {
  toward = sphere.point(180 * rng.float() - 90, 360 * rng.float())
  degrees = F64(@reach) * min(1.5 * rng.float(), 1)
  coordinates(sphere.shortest_arc(@middle.point(), toward).after(degrees))
}

fn coordinates(point: sphere.Point) -> Text {
  "{sphere.degrees_north(point).to_fixed(6)} {sphere.degrees_east(point).to_fixed(6)}"
}

fn utc_time(hour: Int) -> Text { "{clock.utc_text(plan_start + hour * 3600)} +00:00" }

pub type FewStops = Int where 1 <= it <= 9

// A trip whose legs are of every size, from nothing to half way round, and often like the one
// before. The card may be posted before she sets out, or after she has gone, and many events tie.
pub data Ramble { start: Spot, stops: FewStops, seed: u32, has_counters: Bool = false }

pub fn Ramble.text(self) -> Text {
  var rng = random.new(@seed), here = @start.point(), hour = 0, scale = rng.below(8)
  sender = wander(here, rng.below(8), edit rng)
  posted = rng.below(4 * @stops + 12) - 6
  var text = "postcard Home\nat {coordinates(sender)}\nposted {utc_time(posted)}\n"
  for stop in 1..=@stops {
    text += "stop Town {stop}\nat {coordinates(here)}\nmail {1 + rng.below(5)}h\n"
    text += "arrive {utc_time(hour)}\n"
    if @has_counters and rng.below(4) > 0 {
      opens = rng.below(18)
      text += Counter { opens, closes: opens + 1 + rng.below(6) }.line()
    }

    hour += rng.below(5)
    if stop < @stops or rng.below(2) == 0 { text += "leave {utc_time(hour)}\n" }
    hour += 1 + rng.below(3)
    if rng.below(3) == 0 { scale = rng.below(8) }
    here = wander(here, scale, edit rng)
  }

  text
}

fn wander(from: sphere.Point, scale: Int, edit rng: random.Rng) -> sphere.Point {
  degrees = [0.0, 0.3, 1, 3, 10, 30, 90, 180][scale] * min(0.4 + rng.float(), 1)
  sphere.shortest_arc(from, sphere.point(180 * rng.float() - 90, 360 * rng.float())).after(degrees)
}

// Counts the edges that a ray to the right crosses, as an SVG viewer does.
pub fn is_filled(loops: [List<Flat>], flat: Flat) -> Bool {
  var filled = false
  for corners in loops {
    for i, a in corners {
      b = corners[(i + 1) % corners.size]
      if (a.y > flat.y) != (b.y > flat.y) and flat.x < a.mix(b, (flat.y - a.y) / (b.y - a.y)).x {
        filled = not filled
      }
    }
  }

  filled
}
