import ./chase { follow_card }
import ./samples { Plan, date_line, trip_of }

fn happenings(text: Str) -> List<Happening> {
  trip = trip_of(text)
  timeline(trip, follow_card(trip)).map(event => event.what)
}

test "she leaves Auckland on the 10th before she reaches Honolulu on the 9th" {
  expect happenings(date_line)
    == [:arrives(0), :posted, :leaves(0), :arrives(1), :forwarded(0), :delivered(1), :leaves(1)]
}

test "within one minute she arrives, gets the card and then leaves" {
  text = date_line.replace("2027-03-05 12:00", "2027-03-10 10:00").replace("4d", "2d 23h")
  expect happenings(text)
    == [:posted, :arrives(0), :delivered(0), :leaves(0), :arrives(1), :leaves(1)]
}

test "read in order, the events make sense" (plan: Plan) {
  trip = trip_of(plan.text())
  var her_stop: Size? = none, stops_seen = 0, card_stop: Size? = none, endings = 0
  var last_wait: Size? = none
  for what in happenings(plan.text()) {
    match what {
      :arrives(i) => {
        expect her_stop is none and i == stops_seen
        her_stop = i
        stops_seen += 1
      }
      :leaves(i) => expect her_stop.take() == i
      :posted => expect replace(edit card_stop, 0) is none
      :forwarded(i) => {
        expect card_stop == i and i < stops_seen and her_stop != i
        card_stop = i + 1
      }
      :waits(i) => {
        expect card_stop == i and replace(edit last_wait, i) != i
        if her_stop is some(hers) {
          expect trip.stops[hers].place == trip.stops[i].place and trip.stops[i].open is not none
        } else {
          expect i == stops_seen
        }
      }
      :delivered(i) => {
        expect card_stop == i
        expect her_stop is some(hers) and trip.stops[hers].place == trip.stops[i].place
        endings += 1
      }
      :unclaimed(i) => {
        expect card_stop == i and her_stop is none and stops_seen == trip.stops.size
        endings += 1
      }
    }
  }

  expect stops_seen == trip.stops.size and endings == 1
}
