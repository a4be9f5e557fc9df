// The size of a label's words. It's worked out here and not measured, so that a trek has the same
// layout in every browser. The painter narrows any text that turns out wider.
import ./route { Place }

pub const name_size = 17
pub const height_size = 12
pub const label_height = 34

// Room for the pale outline round the letters.
pub const label_padding = 3

// A character's width in bold Helvetica, in hundredths of the type's size, to the nearest group.
table advance(character: Char) -> Int {
  ' ' or 'i' or 'j' or 'l' or 'I' or '.' or ',' or '\'' => 28
  'f' or 't' or '-' or '(' or ')' => 34
  'r'                             => 39
  'a' or 'c' or 'e' or 'k' or 's' or 'v' or 'x' or 'y' => 56
  'm' or 'w' or 'M' or 'W'        => 90
  '0'..='9'                       => 56
  'A'..='Z'                       => 73
  '!'..='\u{2e7f}'                => 62
  else                            => 105
}

pub fn text_width(text: Str, size: Int) -> Int {
  var total = 0
  for character in text.chars { total += advance(character) }
  (total * size).ceil_div(100)
}

pub fn meters(height: Int) -> Text { "{height.with_commas()} m" }

pub fn label_width(place: Place) -> Int {
  widest =
    max(text_width(place.name.trim(), name_size), text_width(meters(place.height), height_size))
  widest + 2 * label_padding
}

expect text_width("Mill", 100) == 174
expect text_width("富士", 10) == 21
