import ./samples { date_line, trip_of }
import ./story { Story }

fn film_of(text: Str) -> Text { draw(Scene(Story(trip_of(text)), 13)) }

test "the film has every part" {
  svg = film_of(date_line)
  parts = ["title", "land", "her-trail", "card-trail", "today", "entry", "postmark", "playhead"]
  expect parts.filter(class => not svg.contains("class='{class}")).is_empty()
}

test "a name can't add markup, or a character that XML forbids" {
  name = "</text><script>&\u{1}"
  svg = film_of(date_line.replace("Honolulu", name))
  expect not svg.contains("<script") and not svg.contains("\u{1}")
  expect svg.contains(">Yesterday in &lt;/text&gt;&lt;script&gt;&amp;\u{fffd}</title>")
}
