import ./samples { town }

fn pictures(towns: [Town], obstacles: [Plot] = []) -> List<Text> {
  place(towns, obstacles).map(label => copy label.picture.text().cut_text(" font-size").0)
}

test "a name goes right, left, below and then above, and the later ones are left out" {
  expect pictures(List.filled(6, town("Oslo", 300, 300))) == [
    "<text class='town' x='19' y='5'",
    "<text class='town end' x='-19' y='5'",
    "<text class='town middle' x='0' y='23'",
    "<text class='town middle' x='0' y='-13'",
  ]
}

test "a name that can't be centered on its dot starts or ends there" {
  wall = Plot { left: 310, right: 400, top: 200, bottom: 400 }
  post = Plot { left: 270, right: 271, top: 299, bottom: 301 }
  expect pictures([town("Oslo", 300, 300)], [wall, post]) == ["<text class='town end' x='4' y='23'"]
}

test "a name would rather not reach past another town's dot" {
  expect pictures([town("Lisbon", 300, 300), town("Madrid", 311, 305)])[0]
    == "<text class='town end' x='-19' y='5'"
}
