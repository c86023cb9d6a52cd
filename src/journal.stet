// Draws the latest events as they happen, and the postmark that says how the chase ended.
import markup
import vectors { vec2 }
import ./clock
import ./events { Event }
import ./flipbook { Sprite }
import ./lettering { fit }
import ./scene { Scene }
import ./story { Story }

const entries_shown = 5
const entry_height = 52.0

pub fn draw(scene: Scene) -> Html {
  entries = scene.story.events.map(event => entry(scene.story, event))
  Html.join([
    scene.book.sprites(frame => latest(entries[..scene.events_told(frame)])),
    draw_postmark(scene),
  ])
}

// The newest is at the bottom, on a highlight.
fn latest(told: [Html]) -> List<Sprite> {
  var sprites = List<Sprite>()
  for row, picture in told.last_items(entries_shown) {
    sprites.push(Sprite { picture, at: vec2(730, 344 + entry_height * F64(row)) })
  }

  newest = sprites.last() else return []
  [Sprite { picture: "<rect class='newest' width='510' height='48' rx='4'/>", at: newest.at }]
    + sprites
}

fn entry(story: Story, event: Event) -> Html {
  caption = story.caption(event)
  owner = if event.what.is_hers() { "her" } else { "card" }
  date = clock.date_text(clock.utc_date(event.at))
  time_of_day = clock.hours_and_minutes(clock.utc_time_of_day(event.at))
  """
    <g class='entry {owner}'><rect x='104' y='7' width='3' height='34' fill='currentColor'/>
    <text class='day end' x='95' y='21'>{date}</text>
    <text class='note end' x='95' y='39'>{time_of_day} UTC</text>
    {fit(caption.headline, 18, 410).at("headline", 116, 21)}
    {fit(caption.detail, 14, 410).at("detail", 116, 39)}</g>
    """
}

fn draw_postmark(scene: Scene) -> Html {
  ending = scene.story.events.find_where(event => event.what is :delivered(_) | :unclaimed(_))
    else panic("every chase has an ending")
  picture = postmark(scene.story, scene.story.events[ending])
  scene.book.sprites(frame => {
    if scene.events_told(frame) > ending { [Sprite { picture, at: vec2(1115, 264) }] } else { [] }
  })
}

fn postmark(story: Story, ending: Event) -> Html {
  (class, verdict) = if ending.what is :delivered(_) {
    ("postmark her", "DELIVERED")
  } else {
    ("postmark card", "UNCLAIMED")
  }

  landings = story.chase.landings.size
  town = fit(story.trip.stops[landings - 1].name, 17, 176)
  date = clock.utc_date(ending.at)
  forwarded = if landings == 1 { "never forwarded" } else { (landings - 1).with_noun("forwarding") }
  """
    <g class='{class}' transform='rotate(-6)'>
    <rect x='-104' y='-50' width='208' height='100' rx='9' stroke-width='3'/>
    <rect x='-98' y='-44' width='196' height='88' rx='5'/>
    <text y='-13' font-size='27'>{verdict}</text>{town.at("", 0, 11)}
    <text y='32' font-size='12'>{clock.date_text(date)} · {forwarded}</text></g>
    """
}
