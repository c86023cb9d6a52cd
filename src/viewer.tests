// Reads a frame back out of a film's SVG, so that tests can check what a viewer would show.
import vectors { vec2 }
import ./flipbook { Flipbook, Pixel }

// A sprite that's on show.
pub data Figure { source: Text, at: Pixel }

// One frame. Its lines are listed by their class.
pub data Still { figures: List<Figure>, lines: Map<Text, List<List<Pixel>>> }

// Pauses the film halfway through this frame.
pub fn Still.new(svg: Str, book: Flipbook, frame: Int) -> Still {
  progress = book.progress(frame)
  var still = Still { figures: [], lines: Map() }
  for group in svg.split_text("<g display='").list()[1..] {
    if figure_in(group, progress) is some(figure) { still.figures.push(figure) }
  }

  for group in svg.split_text("<g class='").list()[1..] {
    for path in group.cut_text("</g>").0.split_text("<path d='").list()[1..] {
      shape = value_in(path, "d", progress) else path.cut('\'').0
      still.lines.get_or_insert(group.cut('\'').0, []).append(lines_in(shape))
    }
  }

  still
}

// Returns the figures whose source contains this text.
pub fn Still.find(self, mark: Str) -> List<Figure> {
  @figures.filter(figure => figure.source.contains(mark))
}

pub fn Still.positions(self, mark: Str) -> List<Pixel> { @find(mark).map(figure => figure.at) }

// Each town's name starts with this.
pub const name_mark = "<text class='town"

pub fn Still.labels(self) -> List<Figure> { @find(name_mark) }

pub fn Still.names(self) -> List<Text> { @labels().flat_map(label => label.words()) }

// Returns what each of its <text> elements says.
pub fn Figure.words(self) -> List<Text> {
  @source.split_text("<text ")
    .list()[1..]
    .filter_map(text => { copy (try text.cut('>').1).cut('<').0 })
}

// Returns each sprite whose source contains this text, with whether it's on show in each frame.
pub fn showings(svg: Str, book: Flipbook, mark: Str) -> List<(Figure, List<Bool>)> {
  svg.split_text("<g display='").list()[1..].filter_map(rest => {
    group = rest.cut_text("</g>\n").0
    if not group.contains(mark) { return none }
    display = group.cut_text("<animateTransform").0
    shown = List.filled_by(book.frames, frame => is_shown(display, book.progress(frame)))
    (try figure_in(group, book.progress(try shown.find(true))), shown)
  })
}

// Returns how much of the film has gone by, halfway through this frame.
fn Flipbook.progress(self, frame: Int) -> F64 { (F64(frame) + 0.5) / F64(@frames) }

fn is_shown(group: Str, progress: F64) -> Bool {
  (value_in(group, "display", progress) else group.cut('\'').0) != "none"
}

pub fn quoted_after(text: Str, label: Str) -> Str? { (try text.cut_text(label).1).cut('\'').0 }

// Returns what a viewer would use for an attribute, or none if it isn't animated.
pub fn value_in(group: Str, attribute: Str, progress: F64) -> Str? {
  animation = try group.cut_text("attributeName='{attribute}'").1
  times = (try quoted_after(animation, "keyTimes='")).split(';').list()
  current = try times.find_last_where(time => time.to_float() is some(start) and start <= progress)
  (try quoted_after(animation, "values='")).split(';').get(current)
}

fn figure_in(rest: Str, progress: F64) -> Figure? {
  group = rest.cut_text("</g>\n").0
  if not is_shown(group, progress) { return none }
  fixed = quoted_after(group, "translate(") else panic("a sprite has a position")
  position = value_in(group, "transform", progress) else fixed.trim_suffix(")")
  [x, y] = numbers_in(position) else panic("a position is two numbers")

  var source = after_tag(group)
  while source.starts_with("<animate") { source = after_tag(source) }
  Figure { source, at: vec2(x, y) }
}

fn after_tag(text: Str) -> Str { text.cut('>').1 else panic("a tag has an end") }

// A path is in quarters of a pixel. A move with no step after it draws nothing.
fn lines_in(shape: Str) -> List<List<Pixel>> {
  shape.split('M').filter_map(steps => {
    var pen: Pixel = vec2(0.0, 0.0), line = List<Pixel>()
    for step in numbers_in(steps.replace("l", " ").replace("-", " -")).chunks(2) {
      pen += vec2(step[0], step[1]).scale(0.25)
      line.push(pen)
    }

    if line.size > 1 { line } else { none }
  })
}

pub fn numbers_in(text: Str) -> List<F64> {
  text.words().map(word => word.to_float() else panic("that's a number"))
}
