import ./viewer { quoted_after, value_in }

test "a path is in whole steps, and is written again only when it changes" {
  svg = Flipbook { frames: 4 }.lines("a", frame => {
    if frame < 3 { [] } else { [[vec2(1.0, 2.0), vec2(0.5, 3.0), vec2(1.0, 2.0)]] }
  })

  expect svg.text()
    == "<g class='a' transform='scale(0.25)'>\n<path d='M4 8l-2 4 2-4'>"
      + "<animate attributeName='d' dur='0.16s' repeatCount='indefinite' calcMode='discrete'"
      + " keyTimes='0.000;0.750' values='M0 0;M4 8l-2 4 2-4'/></path>\n</g>\n"
}

test "a sprite that never changes isn't animated" {
  svg = Flipbook { frames: 9 }.sprites(_ => [Sprite { picture: "<a/>", at: vec2(1.26, 2.0) }])
  expect svg.text() == "<g display='inline' transform='translate(1.3 2)'><a/></g>\n"
}

test "in a long film, one path draws each frame" {
  svg = Flipbook { frames: 501 }.lines("a", frame => [[vec2(F64(frame), 1.0)]])
  frame = each(0, 249, 250, 499, 500)
  drawn = svg.text().lines().filter_map(path => value_in(path, "d", (F64(frame) + 0.5) / 501))
  expect drawn.size == 3 and drawn.filter(path => path != "M0 0") == ["M{frame * 4} 4"]
}

test "one path draws each frame, even if the frames are so large that a path has to end early" {
  scribble = List.filled_by(200_000, i => vec2(F64(i % 2) * 1e6, 0))  // This takes 2 MB.
  svg = Flipbook { frames: 6 }.lines("a", frame => [[vec2(F64(frame), 1.0)], scribble])
  expect svg.text().lines().all(path => path.size < 10_000_000)
  for frame in 0..6 {
    drawn = svg.text().lines().filter_map(path => value_in(path, "d", (F64(frame) + 0.5) / 6))
    expect drawn.filter(path => path != "M0 0") is [only] and only.starts_with("M{frame * 4} 4M")
  }
}

type Few = Int where 0 <= it <= 2
data Dot { kind: Few, x: Few }
type Frames = List<List<Dot>> where it.size > 0

test "played back, each frame has just its own sprites" (frames: Frames) {
  svg = Flipbook { frames: frames.size }.sprites(frame => {
    frames[frame].map(dot => Sprite { picture: "<a id='{dot.kind}'/>", at: vec2(F64(dot.x), 0) })
  })

  for frame, dots in frames {
    progress = (F64(frame) + 0.5) / F64(frames.size)
    shown = svg.text().lines().filter_map(group => {
      display = try (value_in(group, "display", progress) else quoted_after(group, "display='"))
      still = (try quoted_after(group, "translate(")).trim_suffix(")")
      if display == "none" { return none }
      "{try quoted_after(group, "id='")} at {value_in(group, "transform", progress) else still}"
    })

    expect shown.sorted() == dots.map(dot => "{dot.kind} at {dot.x} 0").sorted()
  }
}
