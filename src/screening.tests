// Draws the globe's SVG, so that a test can pause it and hold an atlas up to any frame.
import vectors { vec2 }
import ./atlas { Atlas, Site }
import ./careers { Career, careers_in }
import ./flipbook { Flipbook }
import ./footage { Footage, scene_of }
import ./globe
import ./viewer { Still, quoted_after }
import ./zoom { Limit }

pub data Film { footage: Footage, book: Flipbook, svg: Text, careers: Map<Text, Career> }

// A rushed film is the shortest that the story allows.
pub fn Film.new(text: Str, is_rushed: Bool = true, limit: Limit = 20) -> Film {
  spare_seconds: Int? = if is_rushed { 0 } else { none }
  scene = scene_of(text, limit, spare_seconds)
  svg: Text = globe.draw(scene).text()
  Film {
    footage: Footage(text, limit, spare_seconds),
    book: scene.book,
    svg,
    careers: careers_in(svg, scene.book),
  }
}

pub fn Film.still(self, frame: Int) -> Still { Still(@svg, @book, frame) }

// The atlas faces where the camera aims, and fills the sea's disk.
pub fn Film.atlas(self, frame: Int) -> Atlas {
  aim = @footage.shots[frame].aim
  sea = @svg.cut_text("class='sea'").1 else panic("there's a sea")
  [some(x), some(y), some(radius)] = ["cx='", "cy='", "r='"].map(
    label => (try quoted_after(sea, label)).to_float()
  ) else panic("the sea is a circle")
  times = @footage.times(frame)
  Atlas { over: Site.from_degrees(aim.north, aim.east), times, middle: vec2(x, y), radius }
}
