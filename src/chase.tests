import ./samples { Plan, Town, date_line, plan_start, trip_of }

fn outcome(text: Str) -> Text {
  chase = follow_card(trip_of(text))
  landings = chase.landings.map(instant => clock.utc_text(instant)).join(", ")
  "{landings} -> {chase.delivered.map(instant => clock.utc_text(instant)) else "never"}"
}

test "a card that misses her is forwarded" {
  expect outcome(date_line) == "2027-03-10 22:00, 2027-03-15 22:00 -> 2027-03-15 22:00"
}

test "she gets a card that lands in the minute she leaves, but not in the next" {
  expect outcome(date_line.replace("4d", "2d 23h")) == "2027-03-09 21:00 -> 2027-03-09 21:00"
  expect outcome(date_line.replace("4d", "2d 23h 1m"))
    == "2027-03-09 21:01, 2027-03-14 21:01 -> 2027-03-14 21:01"
}

test "a card that overtakes her waits" {
  expect outcome(date_line.replace("4d", "3d").replace("5d", "1h"))
    == "2027-03-09 22:00, 2027-03-09 23:00 -> 2027-03-10 05:45"
}

test "a card that misses her last stop is never delivered" {
  expect outcome(date_line.replace("5d", "20d")) == "2027-03-10 22:00, 2027-03-30 22:00 -> never"
}

test "she gets the card if she has come back to where it lands" {
  expect outcome(date_line.replace("21.31 -157.86", "-36.85 174.76"))
    == "2027-03-10 22:00 -> 2027-03-10 22:00"
}

test "a delay that outlasts the calendar matters only if the card has to take it" {
  slow = date_line.replace("5d", "3000000d")
  expect outcome(slow) fails PastCalendar {}
  expect outcome(slow.replace("4d", "1d")) == "2027-03-07 22:00 -> 2027-03-07 22:00"
}

// Plays the plan an hour at a time, with a diary of where she is, and looks for the two together.
fn play(plan: Plan) -> Chase {
  visits = plan.visits()
  var diary: List<Town?> = [none], last_hours = List<Int>()
  for visit in visits {
    for _ in 0..visit.travel { diary.push(none) }
    for _ in 0..=visit.stay { diary.push(visit.town) }
    last_hours.push(diary.size - 1)
  }

  afterward: Town? = if plan.stays_on { visits[visits.size - 1].town } else { none }
  var landings = List<Instant>(), address = 0, hour = plan.posted + visits[0].mail * 2 + 1
  landings.push(plan_start + hour * 3600)
  loop {
    her_town = if hour < diary.size { diary[hour] } else { afterward }
    if her_town == visits[address].town {
      return Chase { landings, delivered: plan_start + hour * 3600 }
    }

    if hour < last_hours[address] {
      hour += 1
    } else {
      address += 1
      if address == visits.size { return Chase { landings, delivered: none } }
      hour += visits[address].mail * 2 + 1
      landings.push(plan_start + hour * 3600)
    }
  }
}

test "the chase matches one played hour by hour" (plan: Plan) {
  expect follow_card(trip_of(plan.text())) == play(plan)
}
