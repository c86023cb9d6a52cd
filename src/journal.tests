import ./footage { scene_of }
import ./samples { date_line, rome, trip_of }

fn postmark_of(text: Str) -> Text { draw_postmark(scene_of(text, spare_seconds: 0)).text() }

test "the postmark appears at the delivery, and not before" {
  svg = postmark_of(date_line)
  expect ["DELIVERED", "Honolulu", "15 Mar 2027 · 1 forwarding<"].all(words => svg.contains(words))
  expect svg.contains("keyTimes='0.00000;0.53846' values='none;inline'")  // That's 7 seconds of 13.
}

test "a card that waited is stamped with the day she got it, not the day it landed" {
  svg = postmark_of(date_line.replace("4d", "3d").replace("5d", "1h"))
  expect svg.contains(">10 Mar 2027 · 1 forwarding<")
}

test "a card that waited for the counter isn't stamped until that opens" {
  svg = postmark_of(rome)
  expect svg.contains(">7 May 2027 · never forwarded<")
  expect svg.contains("keyTimes='0.00000;0.45455' values='none;inline'")  // That's 5 seconds of 11.
}

test "a card that never reaches her isn't marked as delivered" {
  svg = postmark_of(date_line.replace("5d", "20d"))
  expect svg.contains("UNCLAIMED") and not svg.contains("DELIVERED")
}

test "the latest entries read downward, with the newest highlighted" {
  sprites = latest(List.filled_by(7, i => "<a id='{i}'/>"))
  expect sprites[1..].map(sprite => copy sprite.picture.text())
    == [2, 3, 4, 5, 6].map(i => "<a id='{i}'/>")
  expect sprites[1..].map(sprite => sprite.at.y).is_sorted() and sprites[0].at == sprites[5].at
  expect latest([]).is_empty()
}

test "an entry has its true date, with the year, beside her local one" {
  story = Story(trip_of(date_line))
  landing = entry(story, story.events[3]).text()
  expect [">10 Mar 2027<", ">05:45 UTC<", "Tue 9 Mar 19:45"].all(words => landing.contains(words))
}
