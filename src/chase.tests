import ./samples { Plan, Town, Visit, date_line, plan_start, rome, then_naples, trip_of }

fn outcome(text: Str) -> Text {
  chase = follow_card(trip_of(text))
  landings = chase.landings.map(landing => clock.utc_text(landing.at)).join(", ")
  "{landings} -> {chase.delivered().map(instant => clock.utc_text(instant)) else "never"}"
}

test "a card that misses her is forwarded" {
  expect outcome(date_line) == "2027-03-10 22:00, 2027-03-15 22:00 -> 2027-03-15 22:00"
}

test "she gets a card that lands in the minute she leaves, but not in the next" {
  expect outcome(date_line.replace("4d", "2d 23h")) == "2027-03-09 21:00 -> 2027-03-09 21:00"
  expect outcome(date_line.replace("4d", "2d 23h 1m"))
    == "2027-03-09 21:01, 2027-03-14 21:01 -> 2027-03-14 21:01"
}

test "a card that overtakes her waits" {
  expect outcome(date_line.replace("4d", "3d").replace("5d", "1h"))
    == "2027-03-09 22:00, 2027-03-09 23:00 -> 2027-03-10 05:45"
}

test "a card that misses her last stop is never delivered" {
  expect outcome(date_line.replace("5d", "20d")) == "2027-03-10 22:00, 2027-03-30 22:00 -> never"
}

test "she gets the card if she has come back to where it lands" {
  expect outcome(date_line.replace("21.31 -157.86", "-36.85 174.76"))
    == "2027-03-10 22:00 -> 2027-03-10 22:00"
}

test "a delay that outlasts the calendar matters only if the card has to take it" {
  slow = date_line.replace("5d", "3000000d")
  expect outcome(slow) fails PastCalendar {}
  expect outcome(slow.replace("4d", "1d")) == "2027-03-07 22:00 -> 2027-03-07 22:00"
}

test "she gets the card if the counter opens in the minute she leaves, but not in the next" {
  expect outcome(rome.replace("05-10 09:00", "05-07 09:00"))
    == "2027-05-06 16:30 -> 2027-05-07 07:00"
  expect outcome(rome.replace("05-10 09:00", "05-07 08:59")) == "2027-05-06 16:30 -> never"
}

test "the hours are read at the offset of her arrival, and not of her leaving" {
  expect outcome(rome.replace("09:00 +02:00", "09:00 +00:00")) == outcome(rome)
  expect outcome(rome.replace("12:00 +02:00", "12:00 +00:00"))
    == "2027-05-06 16:30 -> 2027-05-06 16:30"
}

test "if she has come back, the hours that count are those of the stop that the card was sent to" {
  away = rome.replace("05-10", "05-03")
  back = "\nstop Rome\nat 41.90 12.50\nmail 1d\narrive 2027-05-05 12:00 +00:00\n"
  expect outcome(away + back + each("", "open 06:00 22:00")) == outcome(rome)
  expect outcome(away.replace("open", "#") + back + "open 09:00 10:00")
    == "2027-05-06 16:30 -> 2027-05-06 16:30"
}

test "if she is back when the counter opens, she gets a card that waited, but not one that went on" {
  back = "\nstop Rome\nat 41.90 12.50\nmail 1d\narrive 2027-05-07 09:00 +02:00\n"
  expect outcome(rome.replace("05-10 09:00", "05-06 18:30") + back) == outcome(rome)
  expect outcome(rome.replace("05-10 09:00", "05-06 18:29") + back)
    == "2027-05-06 16:30, 2027-05-07 16:30 -> 2027-05-07 16:30"
}

test "a card can wait at one counter after another" {
  expect outcome(rome.replace("05-10 09:00", "05-07 08:00") + then_naples + "open 14:00 15:00")
    == "2027-05-06 16:30, 2027-05-08 07:00 -> 2027-05-08 12:00"
}

test "a counter that doesn't open until after the calendar is a mistake" {
  last_day = rome.replace("leave", "#").replace("2027-05-01", "9999-12-31")
  expect outcome(last_day.replace("12:00", "17:00")) == "2027-05-06 16:30 -> 9999-12-31 15:00"
  expect outcome(last_day.replace("12:00", "17:01")) fails PastCalendar {}
}

// Where she is in each hour, where she is after those, and the last hour of each visit.
data Diary { towns: List<Town?>, afterward: Town?, last_hours: List<Int> }

fn Diary.new(plan: Plan) -> Diary {
  var towns: List<Town?> = [none], last_hours = List<Int>()
  for visit in plan.visits() {
    for _ in 0..visit.travel { towns.push(none) }
    for _ in 0..=visit.stay { towns.push(visit.town) }
    last_hours.push(towns.size - 1)
  }

  Diary { towns, afterward: if plan.stays_on { towns[towns.size - 1] } else { none }, last_hours }
}

fn Diary.town_at(self, hour: Int) -> Town? {
  if hour < @towns.size { @towns[hour] } else { @afterward }
}

// Hour 0 is 20:00 in UTC.
fn is_shut(visit: Visit, hour: Int) -> Bool {
  on_the_wall = (20 + hour + visit.town.offset) % 24
  visit.counter is some(counter) and (on_the_wall < counter.opens or on_the_wall > counter.closes)
}

// Plays the plan an hour at a time, and looks for her and the card together.
fn play(plan: Plan) -> Chase {
  diary = Diary(plan)
  var landings = List<Landing>(), hour: Int = plan.posted
  for address, visit in plan.visits() {
    hour += visit.mail * 2 + 1
    landed = plan_start + hour * 3600
    while diary.town_at(hour) != visit.town and hour < diary.last_hours[address] { hour += 1 }

    if diary.town_at(hour) == visit.town {
      while is_shut(visit, hour) { hour += 1 }
    }

    landings.push(Landing { at: landed, held_until: plan_start + hour * 3600 })
    if diary.town_at(hour) == visit.town { return Chase { landings, is_delivered: true } }
  }

  Chase { landings, is_delivered: false }
}

test "the chase matches one played hour by hour" (plan: Plan) {
  expect follow_card(trip_of(plan.text())) == play(plan)
}
