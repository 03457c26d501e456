// Keeps text on the page. The viewer chooses the font, so a width is a guess that errs wide.
import unicode
import ./track { number }
import ./view { page_width }

// In pixels: the least space between text and the page's edge, and what that leaves.
pub const margin = 8.0
pub const line_room = page_width - 2.0 * margin

// Widths in ems, which are multiples of the font's size.
pub const widest_letter = 1.3

fn letter_ems(char: Char) -> F64 {
  match char {
    ' ' | '.' | ',' | 'f' | 'i' | 'j' | 'l' | 't' => 0.42
    'm' | 'w' | 'M' | 'W' | '@' | '%' => 1.1
    'a'..='z' | '0'..='9' | '_' | '-' | '·' => 0.65
    '!'..='~' => 0.9
    else => if unicode.char_width(char) == 0 { 0.0 } else { widest_letter }
  }
}

pub fn width(text: Str, size: F64) -> F64 {
  var ems = 0.0
  for char in text.chars { ems += letter_ems(char) }
  ems * (100.0 * size).round() / 100.0  // That's the size as it's written.
}

// The font size to write for text that should be no wider than `room`. A very long line's needs
// more than the usual two places.
pub fn size_to_fit(text: Str, size: F64, room: F64) -> Text {
  if width(text, size) <= room { number(size) } else { number(room / width(text, 1.0), 9) }
}

// How far to the right text that's centred on `x` has to move, if it would run off the page.
pub fn shift_onto_page(text: Str, size: F64, x: F64) -> Text? {
  slack = (line_room - min(width(text, size), line_room)) / 2.0
  shift = x.clamp(page_width / 2.0 - slack, page_width / 2.0 + slack) - x
  if shift == 0.0 { none } else { number(shift) }
}
