// Samples and helpers that several modules' tests share.
import random
import vectors { vec2 }
import ./clock
import ./itinerary { Itinerary }
import ./labels { Name }
import ./places { Coordinates, Place }
import ./reading
import ./rim { Flat }
import ./sphere

pub fn trip_of(text: Str) -> Itinerary {
  reading.read_itinerary(text) catch e { panic("a sample has a mistake: {e.message}") }
}

pub fn place_at(east: Int) -> Place {
  Coordinates.of(0, F64(east))?.place() else panic("that's a longitude")
}

// A town whose dot is at this pixel. Two are in one place unless they differ in `east`.
pub fn town(text: Str, x: F64, y: F64, east: Int = 0) -> labels.Town {
  labels.Town { name: Name { text, place: place_at(east) }, at: vec2(x, y) }
}

// She lands in Honolulu on the day before she left Auckland, by the local calendars.
pub const date_line = """
  title Yesterday in Honolulu
  # The card is a day too late for Auckland.
  postcard Sydney
    at     -33.87 151.21
    posted 2027-03-07 09:00 +11:00

  stop Auckland
    at     -36.85 174.76
    mail   4d
    arrive 2027-03-05 12:00 +13:00
    leave  2027-03-10 10:00 +13:00

  stop Honolulu
    at     21.31 -157.86
    mail   5d
    arrive 2027-03-09 19:45 -10:00
    leave  2027-03-20 08:00 -10:00
  """

// The card lands at 18:30 on 6 May, when the counter is shut.
pub const rome = """
  title Roman Holiday
  postcard London
    at 51.51 -0.13
    posted 2027-05-02 10:00 +01:00
  stop Rome
    at 41.90 12.50
    mail 4d 7h 30m
    open 09:00 17:00
    arrive 2027-05-01 12:00 +02:00
    leave 2027-05-10 09:00 +02:00
  """

// This can follow `rome`, if she leaves there by the morning of 7 May.
pub const then_naples = "\nstop Naples\nat 40.85 14.27\nmail 1d\narrive 2027-05-07 11:00 +02:00\n"

// Generated trips use a few awkward places and whole hours, so that returns and ties are common.
pub table Town | at: Str        | offset: Int {
  madrid       | "40.4 -3.7"    | 1
  toledo       | "39.9 -4"      | 2
  weber        | "-40.4 176.3"  | 13  // This is exactly opposite Madrid.
  apia         | "-13.8 -171.8" | 14
  pago_pago    | "-14.3 -170.7" | -11
  quito        | "0 -78.5"      | -5
  north_pole   | "90 0"         | 0
}

pub type Hours = Int where 0 <= it <= 6

// The first and last hours on the town's clock at which its counter is open.
pub data Counter { opens: Int, closes: Int } where 0 <= opens < closes <= 23

fn Counter.line(self) -> Text { "open {@opens.zero_pad(2)}:00 {@closes.zero_pad(2)}:00\n" }

pub data Visit { town: Town, travel: Hours, stay: Hours, mail: Hours, counter: Counter? = none }

pub data Plan { sender: Town, posted: Hours, first: Visit, later: List<Visit>, stays_on: Bool }

// This is for tests that draw a whole film.
pub type ShortPlan = Plan where it.later.size <= 3

// Hour 0 of every plan, which is 20:00 UTC on the last day of 2027.
pub const plan_start = 1_830_283_200

pub fn Plan.visits(self) -> List<Visit> { [@first] + @later }

// Travel and mail take at least an hour, and mail is slower than she is.
pub fn Plan.text(self) -> Text {
  var text = "postcard {@sender.name}\nat {@sender.at}\nposted {@sender.local_time(@posted)}\n"
  var hour = 0
  for index, visit in @visits() {
    hour += visit.travel + 1
    text += "stop {visit.town.name}\nat {visit.town.at}\nmail {visit.mail * 2 + 1}h\n"
    text += "arrive {visit.town.local_time(hour)}\n"
    if visit.counter is some(counter) { text += counter.line() }
    hour += visit.stay
    if index < @later.size or not @stays_on { text += "leave {visit.town.local_time(hour)}\n" }
  }

  text
}

fn Town.local_time(self, hour: Int) -> Text {
  sign = if @offset < 0 { "-" } else { "+" }
  "{clock.utc_text(plan_start + (hour + @offset) * 3600)} {sign}{@offset.abs().zero_pad(2)}:00"
}

// A stop whose clock is on UTC. Its times are in hours, from `plan_start`.
pub data Stay {
  name: Text,
  at: Text,
  mail: Int,
  arrive: Int,
  leave: Int?,
  counter: Counter? = none,
}

// Writes an itinerary, whose card is posted from Home.
pub fn itinerary_of(home: Str, posted: Int, stays: [Stay]) -> Text {
  var text = "postcard Home\nat {home}\nposted {utc_time(posted)}\n"
  for stay in stays {
    text += "stop {stay.name}\nat {stay.at}\nmail {stay.mail}h\narrive {utc_time(stay.arrive)}\n"
    if stay.counter is some(counter) { text += counter.line() }
    if stay.leave is some(leave) { text += "leave {utc_time(leave)}\n" }
  }

  text
}

fn utc_time(hour: Int) -> Text { "{clock.utc_text(plan_start + hour * 3600)} +00:00" }

// She spends half of this day in the town, counting from day 1.
fn day_in_town(day: Int, at: Str, mail: Int) -> Stay {
  Stay { name: "Town {day}", at, mail, arrive: 24 * day - 18, leave: 24 * day - 6 }
}

// She zigzags twice round the world, and nearly to each pole, with the card a day behind.
pub fn grand_tour() -> Text {
  stays = List.filled_by(20, i => {
    day = i + 1
    day_in_town(day, "{day * 37 % 171 - 85} {day * 41 % 360 - 180}", mail: 24)
  })

  itinerary_of("0 0", 0, stays)
}

// The first spot is the sender's. She passes through one of the others each noon, and the card is
// waiting at her first.
pub fn trip_through(spots: [Text]) -> Text {
  stays = List.filled_by(spots.size - 1, i => {
    noon = 24 * i + 12
    Stay { name: "Town {i + 1}", at: spots[i + 1], mail: 1, arrive: noon, leave: noon }
  })

  itinerary_of(spots[0], 0, stays)
}

pub data Spot { north: Int, east: Int } where -90 <= north <= 90, -180 <= east <= 180

pub fn Spot.point(self) -> sphere.Point { sphere.point(F64(@north), F64(@east)) }

pub type StopCount = Int where 1 <= it <= 60
pub type Degrees = Int where 0 <= it <= 180

// A trip whose towns are scattered up to `reach` from the middle, with a third of them just that
// far. The card catches her at stop `caught_at`, if she has that many.
pub data Tour { middle: Spot, reach: Degrees, stops: StopCount, caught_at: StopCount, seed: u8 }

pub type CrowdedTour = Tour where 5 <= it.stops <= 10 and 2 <= it.reach <= 8

pub fn Tour.text(self) -> Text {
  var rng = random.new(@seed), stays = List<Stay>()
  home = @draw_place(edit rng)
  for day in 1..=@stops {
    stays.push(
      day_in_town(day, @draw_place(edit rng), mail: if day == @caught_at { 12 } else { 24 })
    )
  }

  itinerary_of(home, 0, stays)
}

fn Tour.draw_place(self, edit rng: random.Rng) -> Text {
  toward = sphere.point(180 * rng.float() - 90, 360 * rng.float())
  degrees = F64(@reach) * min(1.5 * rng.float(), 1)
  coordinates(sphere.shortest_arc(@middle.point(), toward).after(degrees))
}

fn coordinates(point: sphere.Point) -> Text {
  "{sphere.degrees_north(point).to_fixed(6)} {sphere.degrees_east(point).to_fixed(6)}"
}

pub type FewStops = Int where 1 <= it <= 9

// A trip whose legs are of every size, from nothing to half way round, and often like the one
// before. The card may be posted before she sets out, or after she has gone, and many events tie.
pub data Ramble { start: Spot, stops: FewStops, seed: u32, has_counters: Bool = false }

// This is for tests that draw a whole film.
pub type ShortRamble = Ramble where it.stops <= 4

pub fn Ramble.text(self) -> Text {
  var rng = random.new(@seed), here = @start.point(), hour = 0, scale = rng.below(8)
  sender = wander(here, rng.below(8), edit rng)
  posted = rng.below(4 * @stops + 12) - 6
  var stays = List<Stay>()
  for stop in 1..=@stops {
    mail = 1 + rng.below(5)
    var stay = Stay { name: "Town {stop}", at: coordinates(here), mail, arrive: hour, leave: none }
    if @has_counters and rng.below(4) > 0 {
      opens = rng.below(18)
      stay.counter = Counter { opens, closes: opens + 1 + rng.below(6) }
    }

    hour += rng.below(5)
    if stop < @stops or rng.below(2) == 0 { stay.leave = hour }
    stays.push(stay)
    hour += 1 + rng.below(3)
    if rng.below(3) == 0 { scale = rng.below(8) }
    here = wander(here, scale, edit rng)
  }

  itinerary_of(coordinates(sender), posted, stays)
}

fn wander(from: sphere.Point, scale: Int, edit rng: random.Rng) -> sphere.Point {
  degrees = [0.0, 0.3, 1, 3, 10, 30, 90, 180][scale] * min(0.4 + rng.float(), 1)
  sphere.shortest_arc(from, sphere.point(180 * rng.float() - 90, 360 * rng.float())).after(degrees)
}

// Counts the edges that a ray to the right crosses, as an SVG viewer does.
pub fn is_filled(loops: [List<Flat>], flat: Flat) -> Bool {
  var filled = false
  for corners in loops {
    for i, a in corners {
      b = corners[(i + 1) % corners.size]
      if (a.y > flat.y) != (b.y > flat.y) and flat.x < a.mix(b, (flat.y - a.y) / (b.y - a.y)).x {
        filled = not filled
      }
    }
  }

  filled
}
