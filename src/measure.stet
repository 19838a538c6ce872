// Estimates the width of text in pixels. The viewer chooses the fonts, so this relies on Chinese
// characters being square, and on the style sheet asking for a monospaced font for ASCII.
import unicode

// The size is in pixels.
pub table Font | size: Int {
  output       | 20
  caption      | 15
  source       | 13
  note         | 11
}

pub fn width(text: Str, font: Font) -> Int {
  var tenths = 0
  for character in unicode.graphemes(text) {
    tenths += if character.is_ascii() { 6 } else { 10 }
  }

  (tenths * font.size).ceil_div(10)
}

expect width("記憶體", :output) == 60
expect width("8G葛\u{e0100}", :output) == 44
