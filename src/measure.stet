// Estimates the width of text in pixels. The viewer chooses the fonts, so this relies on Chinese
// characters being square, and on the style sheet asking for a monospaced font for ASCII.
import unicode

// The size is in pixels.
pub table Font | size: Int {
  output       | 20
  caption      | 15
  source       | 13
  note         | 11
}

pub fn width(text: Str, font: Font) -> Int {
  var hundredths = 0
  for character in unicode.graphemes(text) { hundredths += relative_width(character) }

  (hundredths * font.size).ceil_div(100)
}

// In hundredths of the font's size. These are rounded up, since an error adds up along a line.
fn relative_width(character: Str) -> Int {
  if character.is_ascii() { return 61 }
  for char in character.chars {
    if is_wide_symbol(char) { return 145 }
  }

  100
}

// Emoji and some arrows are wider than a Chinese character. U+FE0F makes an emoji of what's before.
fn is_wide_symbol(char: Char) -> Bool {
  char is '\u{2190}'..='\u{2bff}' | '\u{fe0f}' | '\u{1f000}'..='\u{1faff}'
}

expect width("記憶體", :output) == 60
expect width("8G葛\u{e0100}", :output) == 45
expect width(each("😀", "1\u{fe0f}\u{20e3}"), :output) == 29
