import ./samples { Plan, Town, Visit, date_line, trip_of }
import ./story { Story }

fn film_of(text: Str) -> Text { draw(Scene(Story(trip_of(text)), 13)) }

test "the film has every part" {
  svg = film_of(date_line)
  parts = ["title", "land", "her-trail", "card-trail", "today", "entry", "postmark", "playhead"]
  expect parts.filter(class => not svg.contains("class='{class}")).is_empty()
}

test "a name can't add markup, or a character that XML forbids" {
  name = "</text><script>&\u{1}"
  svg = film_of(date_line.replace("Honolulu", name))
  expect not svg.contains("<script") and not svg.contains("\u{1}")
  expect svg.contains(">Yesterday in &lt;/text&gt;&lt;script&gt;&amp;\u{fffd}</title>")
}

test "a trip is drawn between any two awkward places, or from one to itself" {
  set_time_limit(120s)
  first = Visit { town: each(Town.all), travel: 0, stay: 0, mail: 1 }
  second = Visit { ..first, town: each(Town.all) }
  plan = Plan { sender: second.town, posted: 0, first, later: [second], stays_on: false }
  svg = film_of(plan.text())
  expect svg.contains("UNCLAIMED") and not svg.contains("NaN")
}
