// Fits the writer's words into the picture. A viewer picks its own font, so widths are estimates.
import markup
import unicode

pub data Lettering { text: Text, size: F64 }

// Shrinks the text if it wouldn't fit, so that nothing is cut off.
pub fn fit(text: Str, size: F64, max_width: F64) -> Lettering {
  width = Lettering { text, size }.width()
  Lettering { text, size: if width > max_width { size * max_width / width } else { size } }
}

pub fn Lettering.width(self) -> F64 {
  var share = 0.0
  for letter in unicode.graphemes(@text) { share += letter_width(letter) }
  share * @size
}

// Returns a share of the font's size. It errs on the wide side.
fn letter_width(letter: Str) -> F64 {
  (base, _) = letter.bytes.decode_char(0) else panic("a grapheme has a character")
  columns = F64(unicode.display_width(letter))
  match base {
    'M' | 'W' | '%' | '@' | 'Æ' | 'Œ' | 'Ж' | 'М' | 'Ш' | 'Щ' | 'Ы' | 'Ю' => 1.15
    'm' | 'w' | '&' | 'æ' | 'œ' | 'ж' | 'м' | 'ш' | 'щ' | 'ы' | 'ю' | 'ω' => 0.95
    _ if unicode.is_upper(base) or base is '+' | '<' | '=' | '>' => 0.8
    _ if unicode.is_letter(base) or letter.is_ascii() => 0.58 * columns
    else => 1.25  // This is enough for a long dash or an emoji.
  }
}

pub fn Lettering.at(self, class: Str, x: F64, y: F64) -> Html {
  "<text class='{class}' x='{x}' y='{y}' font-size='{@size.round_to(2)}'>{@text}</text>"
}

expect fit("Oslo", 15, 100).size == 15
expect fit("Llanfairpwllgwyngyll", 15, 100).width().round() == 100
expect fit("東京", 15, 100).width() == fit("oslo", 15, 100).width()

expect fit("<&>", 9, 100).at("a", 1, 2).text()
  == "<text class='a' x='1' y='2' font-size='9'>&lt;&amp;&gt;</text>"
