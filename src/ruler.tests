import ./samples { Plan, date_line, trip_of }
import ./story { Story }

test "the playhead crosses both edges from left to right" (plan: Plan) {
  scene = Scene(Story(trip_of(plan.text())), none)
  corner = each(0, 3)
  positions = List.filled_by(scene.book.frames, frame => rung(scene, frame)[corner].x)
  expect positions.is_sorted() and positions.first() == left and positions.last() == right
}

test "the bottom edge is true to scale, and the top gives a hop more room" {
  scene = Scene(Story(trip_of(date_line)), 13)
  takeoff = rung(scene, scene.reel.cues[2])
  landing = rung(scene, scene.reel.cues[3])
  expect ((landing[3].x - takeoff[3].x) / (right - left) - 8.75 / 379).abs() < 1e-9  // In hours.
  expect ((landing[0].x - takeoff[0].x) / (right - left) - 1.0 / 6).abs() < 1e-9
  expect draw(scene).text().count("class='hop'") == 1
}
