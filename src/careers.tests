// Reads from a film's SVG when each town's name appears, goes and changes sides.
import ./flipbook { Flipbook }
import ./viewer { name_mark, showings }

// In each frame, a name is drawn in some way, which has a number, or isn't drawn.
pub data Career { ways: List<Int?> }

// The film's towns must all have different names.
pub fn careers_in(svg: Str, book: Flipbook) -> Map<Text, Career> {
  var careers = Map<Text, Career>()
  for way, (label, shown) in showings(svg, book, name_mark) {
    edit career = careers.get_or_insert(label.words()[0], Career { ways: shown.map(_ => none) })
    for frame, is_shown in shown {
      if is_shown { career.ways[frame] = way }
    }
  }

  careers
}

// It appears, goes or changes sides in this frame.
pub fn Career.changes_in(self, frame: Int) -> Bool {
  frame >= 0 and @ways[frame] != if frame == 0 { none } else { @ways[frame - 1] }
}

// A second is 25 frames.
pub fn Career.has_just_changed(self, frame: Int) -> Bool {
  List.filled_by(24, age => frame - 1 - age).any(earlier => @changes_in(earlier))
}
