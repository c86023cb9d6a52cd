import ./footage { scene_of }
import ./markers { card, traveler }
import ./samples { Plan, Ramble, Visit, date_line, rome, then_naples, trip_of }
import ./story { Story }

test "a trail ends where its traveler is" (plan: Plan, some_frame: u16) {
  scene = scene_of(plan.text())
  frame = Int(some_frame) % scene.book.frames
  route = each(scene.routes.her, scene.routes.card)
  if trail(scene, route, frame).last() is some(leg) {
    expect (leg[leg.size - 1] - route.position(scene.now(frame))).length() < 1e-9
  }
}

test "she and the card are drawn only once they have set out, and meet at the delivery" {
  scene = scene_of(date_line)
  counts = [0, scene.reel.cues[1], scene.book.frames - 1].map(frame => {
    (traveler(scene, frame).size, card(scene, frame).size)
  })

  expect counts == [(1, 0), (1, 1), (1, 1)]
  expect card(scene, scene.reel.cues[5])[0].at == traveler(scene, scene.reel.cues[5])[0].at
}

// From the event at which the card starts to wait, to just before this one, it's at rest in Rome.
fn check_lies_in_rome(scene: Scene, until: Int) {
  expect scene.story.events[2].what == :waits(0)
  for frame in scene.reel.cues[2]..scene.reel.cues[until] {
    lying = pinned(scene, frame, scene.story.trip.stops[0].place.point(), "<use href='#card'/>")
    expect lying.size == 1 and card(scene, frame) == lying
  }
}

test "the card lies in Rome overnight, and is in her hand from when the counter opens" {
  scene = scene_of(rome)
  check_lies_in_rome(scene, until: 3)
  for frame in scene.reel.cues[3]..scene.book.frames {
    expect card(scene, frame)[0].picture.text() == "<use href='#card-in-hand'/>"
  }
}

test "the card stays in Rome if she leaves before the counter opens" {
  scene = scene_of(rome.replace("05-10 09:00", "05-06 20:00") + each("", then_naples))
  expect scene.story.events[3].what == :leaves(0)
  check_lies_in_rome(scene, until: 4)
}

test "a card posted exactly opposite her can't be seen together with her" {
  scene = scene_of(date_line.replace("-33.87 151.21", "36.85 -5.24"))
  posted = scene.reel.cues[1]
  expect card(scene, posted).size + traveler(scene, posted).size == 1
}

// The card crosses Spain in a day, while she is sailing on the other side of the world.
const long_voyage = """
  postcard Porto
    at     41.15 -8.61
    posted 2027-03-10 09:00 +00:00
  stop Madrid
    at     40.42 -3.70
    mail   1d
    arrive 2027-03-01 12:00 +01:00
    leave  2027-03-03 12:00 +01:00
  stop Auckland
    at     -36.85 174.76
    mail   12d
    arrive 2027-03-05 06:00 +13:00
    leave  2027-03-07 10:00 +13:00
  stop Dunedin
    at     -45.87 170.50
    mail   2d
    arrive 2027-03-17 16:00 +13:00
  """

test "the card's hop is seen, though she is on the move and far away" {
  scene = scene_of(long_voyage)
  expect scene.story.events[4..6].map(event => event.what) == [:posted, :forwarded(0)]
  for frame in scene.reel.cues[4]..=scene.reel.cues[5] { expect card(scene, frame).size == 1 }
}

test "her hop is seen, though the card is on the move and far away" {
  slow_mail = long_voyage.replace("2027-03-10", "2027-03-06").replace("1d", "20d")
  scene = Scene(Story(trip_of(slow_mail)), 60)
  expect scene.story.events[4..6].map(event => event.what) == [:leaves(1), :arrives(2)]
  for frame in scene.reel.cues[4]..=scene.reel.cues[5] { expect traveler(scene, frame).size == 1 }
}

test "the globe turns to each event, from one side of the world to the other" {
  scene = Scene(Story(trip_of(long_voyage)), each(15, 60))
  age = each(0, 6)
  for cue in scene.reel.cues { expect ripple(scene, cue + age).size == 1 }
}

// A hop runs from the event that starts it to its owner's next. Half a second is 13 frames.
fn check_hops_are_seen(text: Str) {
  scene = scene_of(text, spare_seconds: each(none, 0))
  story = scene.story
  for start, event in story.events {
    if event.what is not :leaves(_) | :posted | :forwarded(_) { continue }
    is_hers = event.what.is_hers()
    between =
      story.events[start + 1..].find_where(later => later.what.is_hers() == is_hers) else continue

    var seen = 0
    for frame in scene.reel.cues[start]..=scene.reel.cues[start + 1 + between] {
      seen += if is_hers { traveler(scene, frame).size } else { card(scene, frame).size }
    }

    expect seen >= 13
  }
}

test "every hop, hers or the card's, is in view for at least half a second" (plan: Plan) {
  set_time_limit(120s)
  check_hops_are_seen(plan.text())
}

test "every hop is in view for half a second, as the map closes in and pulls back" (
  ramble: Ramble,
) {
  set_time_limit(120s)
  check_hops_are_seen(ramble.text())
}

test "hops on opposite sides of the world are each seen, however they overlap in time" {
  set_time_limit(120s)
  first = Visit { town: :madrid, travel: 0, stay: 0, mail: each(0, 1) }
  second = Visit { ..first, town: :weber }
  third = Visit { ..first, town: each(:weber, :apia), travel: each(0, 2, 6) }
  plan = Plan {
    sender: :toledo,
    posted: each(0..=6),
    first,
    later: [second, third],
    stays_on: true,
  }

  check_hops_are_seen(plan.text())
}

test "an event sends out a ripple from where it happened" {
  scene = scene_of(date_line)
  missed = scene.reel.cues[4]
  expect ripple(scene, missed)[0].at == card(scene, missed)[0].at
  expect ripple(scene, each(0, missed - 1, missed + ripple_frames)).is_empty()
}
