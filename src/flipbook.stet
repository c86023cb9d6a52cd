// Turns frames into SVG that plays by itself, with no script. Nothing is blended between frames, so
// a viewer only ever shows what was worked out here. One that can't animate shows the last frame.
import markup
import vectors { Vec2, vec2 }
import ./pacing { frames_per_second }

pub type Pixel = Vec2<F64>

pub data Flipbook { frames: Size } where frames > 0

// A picture drawn around its own origin, and where that origin goes.
pub data Sprite { picture: Html, at: Pixel = vec2(0.0, 0.0) }

// The values of one attribute, each with the frame where it starts.
type Track { starts: List<Int> = [], values: List<Text> = [] }

fn Track.set(edit self, frame: Int, take value: Text) {
  if @values.last() is some(last) and last == value { return }
  @starts.push(if @values.is_empty() { 0 } else { frame })
  @values.push(value)
}

fn Track.last(self) -> Str { @values[@values.size - 1] }

table Attribute | animator: Str {
  shape         | "animate attributeName='d'"
  display       | "animate attributeName='display'"
  position      | "animateTransform attributeName='transform' type='translate'"
}

fn Flipbook.animate(self, attribute: Attribute, track: Track) -> Html {
  if track.values.size == 1 { return "" }
  places = "{@frames}".size + 2  // This is enough to place a change to a hundredth of a frame.
  times = track.starts.map(frame => (F64(frame) / F64(@frames)).to_fixed(places))
  var element = "<{attribute.animator} dur='{F64(@frames) / F64(frames_per_second)}s'"
  element += " repeatCount='indefinite' calcMode='discrete' keyTimes='{times.join(";")}' values='"

  // Html has no way to fill in `values`. These are only numbers and keywords, and are escaped
  // anyway.
  element.add_html_escaped(track.values.join(";"))
  markup.any_html(element + "'/>")
}

// Paths are written in quarters of a pixel, as whole steps, which is what keeps the file small. So
// a class's stroke widths and dashes are in quarters too.
const quarters = 4.0

// Some XML readers refuse an attribute of more than 10 MB, so a long film has a series of paths.
const frames_per_path = 250
const full_path_bytes = 4_000_000  // A path ends early once it has this many.

// Draws the lines that `in_frame` returns for each frame.
pub fn Flipbook.lines(self, class: Str, in_frame: fn(Int) -> List<List<Pixel>>) -> Html {
  var paths = List<Html>(), frame = 0
  while frame < @frames {
    end = min(frame + frames_per_path, @frames)
    var track = Track {}
    if frame > 0 { track.set(0, empty_path) }
    while frame < end and track.values.sum(value => value.size) < full_path_bytes {
      track.set(frame, path_data(in_frame(frame)))
      frame += 1
    }

    if frame < @frames { track.set(frame, empty_path) }
    paths.push("<path d='{track.last()}'>{@animate(:shape, track)}</path>\n")
  }

  "<g class='{class}' transform='scale({1 / quarters})'>\n{paths}</g>\n"
}

// A list of values can't have an empty one.
const empty_path = "M0 0"

fn path_data(lines: [List<Pixel>]) -> Text {
  var path = ""
  for line in lines {
    var pen = (0, 0)
    for i, pixel in line {
      (x, y) = (in_quarters(pixel.x), in_quarters(pixel.y))
      path += if i == 0 { "M" } else if i == 1 { "l" } else if x < pen.0 { "" } else { " " }
      path.add_int(x - pen.0)
      if y >= pen.1 { path += " " }
      path.add_int(y - pen.1)
      pen = (x, y)
    }
  }

  if path.is_empty() { empty_path } else { path }
}

fn in_quarters(length: F64) -> Int {
  (length * quarters).round().to_int() else panic("a position in the picture is finite")
}

// One copy of a picture in the file, which is moved about and shown when it's wanted.
type Actor { picture: Html, position: Track, display: Track, last_frame: Int }

// Draws the sprites that `in_frame` returns, which is called once for each frame, in order. Those
// that appear later go on top.
pub fn Flipbook.sprites(self, in_frame: fn(Int) -> List<Sprite>) -> Html {
  // A picture that's wanted twice in one frame has two actors, so they're numbered.
  var actors = Map<(Text, Int), Actor>()
  for frame in 0..@frames {
    var copies = Map<Text, Int>()
    for sprite in in_frame(frame) {
      source: Text = sprite.picture.text()
      copies.increment(source)
      edit actor = actors.get_or_insert_by((source, copies[source]), () => Actor {
        picture: sprite.picture,
        position: Track {},
        display: Track {},
        last_frame: -1,
      })

      actor.hide_until(frame)
      actor.display.set(frame, "inline")
      actor.position.set(frame, "{sprite.at.x.round_to(1)} {sprite.at.y.round_to(1)}")
      actor.last_frame = frame
    }
  }

  var groups: Html = ""
  for _, edit actor in actors {
    actor.hide_until(@frames)
    groups.add(@group(actor))
  }

  groups
}

fn Actor.hide_until(edit self, frame: Int) {
  if @last_frame + 1 < frame { @display.set(@last_frame + 1, "none") }
}

fn Flipbook.group(self, actor: Actor) -> Html {
  display: Literal = if actor.display.last() == "none" { "none" } else { "inline" }
  place = "translate({actor.position.last()})"
  animations = [@animate(:display, actor.display), @animate(:position, actor.position)]
  "<g display='{display}' transform='{place}'>{Html.join(animations)}{actor.picture}</g>\n"
}
