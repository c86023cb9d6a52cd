import ./samples { Plan, Town, date_line, plan_start, trip_of }

fn outcome(text: Str) -> Text {
  chase = follow_card(trip_of(text))
  landings = chase.landings.map(landing => clock.utc_text(landing.at)).join(", ")
  "{landings} -> {chase.delivered().map(instant => clock.utc_text(instant)) else "never"}"
}

test "a card that misses her is forwarded" {
  expect outcome(date_line) == "2027-03-10 22:00, 2027-03-15 22:00 -> 2027-03-15 22:00"
}

test "she gets a card that lands in the minute she leaves, but not in the next" {
  expect outcome(date_line.replace("4d", "2d 23h")) == "2027-03-09 21:00 -> 2027-03-09 21:00"
  expect outcome(date_line.replace("4d", "2d 23h 1m"))
    == "2027-03-09 21:01, 2027-03-14 21:01 -> 2027-03-14 21:01"
}

test "a card that overtakes her waits" {
  expect outcome(date_line.replace("4d", "3d").replace("5d", "1h"))
    == "2027-03-09 22:00, 2027-03-09 23:00 -> 2027-03-10 05:45"
}

test "a card that misses her last stop is never delivered" {
  expect outcome(date_line.replace("5d", "20d")) == "2027-03-10 22:00, 2027-03-30 22:00 -> never"
}

test "she gets the card if she has come back to where it lands" {
  expect outcome(date_line.replace("21.31 -157.86", "-36.85 174.76"))
    == "2027-03-10 22:00 -> 2027-03-10 22:00"
}

test "a delay that outlasts the calendar matters only if the card has to take it" {
  slow = date_line.replace("5d", "3000000d")
  expect outcome(slow) fails PastCalendar {}
  expect outcome(slow.replace("4d", "1d")) == "2027-03-07 22:00 -> 2027-03-07 22:00"
}

// Where she is in each hour, where she is after those, and the last hour of each visit.
data Diary { towns: List<Town?>, afterward: Town?, last_hours: List<Int> }

fn Diary.new(plan: Plan) -> Diary {
  var towns: List<Town?> = [none], last_hours = List<Int>()
  for visit in plan.visits() {
    for _ in 0..visit.travel { towns.push(none) }
    for _ in 0..=visit.stay { towns.push(visit.town) }
    last_hours.push(towns.size - 1)
  }

  Diary { towns, afterward: if plan.stays_on { towns[towns.size - 1] } else { none }, last_hours }
}

fn Diary.town_at(self, hour: Int) -> Town? {
  if hour < @towns.size { @towns[hour] } else { @afterward }
}

// Plays the plan an hour at a time, and looks for her and the card together.
fn play(plan: Plan) -> Chase {
  diary = Diary(plan)
  var landings = List<Landing>(), hour: Int = plan.posted
  for address, visit in plan.visits() {
    hour += visit.mail * 2 + 1
    landed = plan_start + hour * 3600
    while diary.town_at(hour) != visit.town and hour < diary.last_hours[address] { hour += 1 }

    landings.push(Landing { at: landed, held_until: plan_start + hour * 3600 })
    if diary.town_at(hour) == visit.town { return Chase { landings, is_delivered: true } }
  }

  Chase { landings, is_delivered: false }
}

test "the chase matches one played hour by hour" (plan: Plan) {
  expect follow_card(trip_of(plan.text())) == play(plan)
}
