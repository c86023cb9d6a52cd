import ./samples { Plan, date_line, trip_of }
import ./story { Story }

fn reel_of(text: Str, seconds: Seconds?) -> Reel {
  story = Story(trip_of(text))
  pace(story.events, Routes(story), seconds)
}

test "a hop of one minute stays visible beside a stay of a century" {
  text =
    date_line.replace("2027-03-09 19:45", "2027-03-09 11:01").replace("2027-03-20", "2127-03-20")
  reel = reel_of(text, each(none, 13, 60))
  her = Routes(Story(trip_of(text))).her
  hop = reel.instants.count(now => her.whereabouts(now) is :heading_to(_))
  last_gap = reel.cues[6] - reel.cues[5]
  expect hop >= 24 and last_gap < 2 * hop
}

test "a longer stay gets more time, but far less than its share" {
  week = reel_of(date_line.replace("2027-03-20", "2027-03-22"), none).cues
  year = reel_of(date_line.replace("2027-03-20", "2028-03-15"), none).cues
  expect week[6] - week[5] < year[6] - year[5] < 2 * (week[6] - week[5])
}

test "a film that's too short says how long it has to be" {
  expect reel_of(date_line, 12) fails TooShort { seconds_needed: 13 }
  expect reel_of(date_line, 13).cues == [50, 75, 100, 125, 150, 175, 200]
}

test "between two events the calendar runs at one speed" (plan: Plan) {
  reel = reel_of(plan.text(), none)
  for i in 1..reel.cues.size {
    gap = reel.instants[reel.cues[i - 1]..reel.cues[i] + 1]
    steps = List.filled_by(gap.size - 1, frame => gap[frame + 1] - gap[frame])
    expect steps.all(step => (step - steps[0]).abs() <= 1)
  }
}

expect share_out(10, [1, 1, 1]) == [3, 3, 4]
expect share_out(100, [1, 3, 6]) == [10, 30, 60]
