test "there's a bar from twice magnified, up to the greatest magnification" {
  expect bar_for(each(1.0, 1.999), 284) is none
  expect [2.0, 5, 12, 30].map(times => bar_for(times, 284)?.kilometers) == [1000, 500, 200, 100]
}
