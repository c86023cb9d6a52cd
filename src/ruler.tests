import ./footage { scene_of }
import ./samples { Plan, date_line }
import ./viewer { numbers_in, quoted_after }

test "the playhead crosses both edges from left to right" (plan: Plan) {
  scene = scene_of(plan.text())
  corner = each(0, 3)
  positions = List.filled_by(scene.book.frames, frame => rung(scene, frame)[corner].x)
  expect positions.is_sorted() and positions.first() == left and positions.last() == right
}

test "the bottom edge is true to scale, and the top gives a hop more room" {
  scene = scene_of(date_line, spare_seconds: 0)
  takeoff = rung(scene, scene.reel.cues[2])
  landing = rung(scene, scene.reel.cues[3])
  expect ((landing[3].x - takeoff[3].x) / (right - left) - 8.75 / 379).abs() < 1e-9  // In hours.
  expect ((landing[0].x - takeoff[0].x) / (right - left) - 1.0 / 6).abs() < 1e-9
  expect draw(scene).text().count("class='hop'") == 1
}

test "there's a wedge from each event to the next, which says what she is doing" (plan: Plan) {
  scene = scene_of(plan.text())
  (cues, events) = (scene.reel.cues, scene.story.events)
  wedges =
    draw(scene).text().lines().filter(line => line.starts_with("<polygon")).map(line => copy line)
  expect wedges.size == events.size - 1

  var doing = "away"
  for i, source in wedges {
    if events[i].what is :arrives(_) { doing = "stay" }
    if events[i].what is :leaves(stop) {
      doing = if stop < plan.later.size { "hop" } else { "away" }
    }

    expect quoted_after(source, "class='") == doing

    points = quoted_after(source, "points='") else panic("a polygon has points")
    corners = numbers_in(points.replace(",", " ")).chunks(2).map(pair => pair[0])
    edges = rung(scene, cues[i]) + rung(scene, cues[i + 1]).reversed()
    expect corners == edges.map(corner => corner.x.round_to(2))
  }
}

test "the ruler's ends have the first event's date and the last's" {
  words = legend(scene_of(date_line, spare_seconds: 0)).text()
  expect words.contains("x='130' y='698'>4 Mar 2027<")
    and words.contains("x='1240' y='698'>20 Mar 2027<")
}
