// Fits the writer's words into the picture. A viewer picks its own font, so widths are estimates.
import markup
import unicode

// The width of an average letter, as a share of the font's size. It errs on the wide side.
const letter_width = 0.58

pub data Lettering { text: Text, size: F64 }

// Shrinks the text if it wouldn't fit, so that nothing is cut off.
pub fn fit(text: Str, size: F64, max_width: F64) -> Lettering {
  width = Lettering { text, size }.width()
  Lettering { text, size: if width > max_width { size * max_width / width } else { size } }
}

pub fn Lettering.width(self) -> F64 { F64(unicode.display_width(@text)) * letter_width * @size }

pub fn Lettering.at(self, class: Str, x: F64, y: F64) -> Html {
  "<text class='{class}' x='{x}' y='{y}' font-size='{@size.round_to(2)}'>{@text}</text>"
}

expect fit("Oslo", 15, 100).size == 15
expect fit("Llanfairpwllgwyngyll", 15, 100).width().round() == 100
expect fit("東京", 15, 100).width() == fit("Oslo", 15, 100).width()

expect fit("<&>", 9, 100).at("a", 1, 2).text()
  == "<text class='a' x='1' y='2' font-size='9'>&lt;&amp;&gt;</text>"
