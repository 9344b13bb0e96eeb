// Lengths, as they're typed and shown. They're whole numbers throughout, so nothing is rounded.
import json { Json }

pub const max_places = 6
pub const one_unit = 1_000_000
pub const longest = 10_000 * one_unit - 1

// A count of millionths of the box's unit.
pub type Length = Int where 1 <= it <= longest

type Figure = Decimal(6)

pub table Unit | symbol: Str | plural: Str {
  millimetre   | "mm"        | "millimetres"
  inch         | "in"        | "inches"
}

pub Unit is Json

// Each case holds the word that couldn't be read.
pub type Misreading =
  | not_a_number(Text)
  | not_positive(Text)
  | too_long(Text)
  | too_fine(Text)
  | unclear_comma(Text)

pub fn Misreading.message(self) -> Text {
  match self {
    :not_a_number(word) => "“{word}” isn’t a length. Write a plain number, such as 12.9."
    :not_positive(word) => "“{word}” is too short. A length has to be more than zero."
    :too_long(word) => "“{word}” is too long. A length has to be under 10000."
    :too_fine(word) =>
      "“{word}” has more than {max_places} decimal places, and nothing is rounded here."
    :unclear_comma(word) =>
      "“{word}” could be one length or two. Use a point for decimals, or a space between lengths."
  }
}

pub fn parse(word: Str) -> Length {
  digits = word.strip_prefix("-") else word
  (whole, after_point) = digits.cut('.')
  fraction = after_point else ""
  figures = "{whole}{fraction}"
  if figures.is_empty() or not figures.bytes.all(c => c.is_digit()) {
    fail Misreading.not_a_number(word)
  }

  if word.starts_with("-") or figures.bytes.all(c => c == '0') {
    fail Misreading.not_positive(word)
  }

  if Figure.read("0.{fraction}") is none { fail Misreading.too_fine(word) }

  figure = Figure.read(digits) else fail Misreading.too_long(word)
  Length.of(figure.units) else fail Misreading.too_long(word)
}

// Reads lengths that have spaces, commas or semicolons between them, and perhaps the unit's symbol.
pub fn parse_list(text: Str, unit: Unit) -> List<Length> {
  spaced = text.replace(";", " ")
  var lengths = List<Length>()
  for word in spaced.words() {
    if may_have_decimal_comma(word) { fail Misreading.unclear_comma(word) }
    for part in word.split(',') {
      number = part.strip_suffix(unit.symbol) else part
      if not number.is_empty() { lengths.push(parse(number)) }
    }
  }

  lengths
}

// "2,5" is two and a half in much of the world, so it mustn't be taken for 2 and 5.
fn may_have_decimal_comma(word: Str) -> Bool {
  parts = word.split(',').list().filter(part => not part.is_empty())
  parts.size == 2 and parts[0].bytes.all(c => c.is_digit())
}

// Writes a length with no trailing zeros, as in "12.9" or "25".
pub fn show(length: Length) -> Text { Figure.units(length).text().without_trailing_zeros() }

// The fewest decimal places in which every one of these can be written exactly.
pub fn places_for(lengths: [Length]) -> Int {
  lengths.map(length => (show(length).cut('.').1 else "").size).max() else 0
}

// What to write after `show(length)` to line it up with figures that have this many places.
pub fn padding(length: Length, places: Int) -> Text {
  own_places = places_for([length])
  if places <= own_places { return "" }
  zeros = "0".repeat(places - own_places)
  if own_places == 0 { ".{zeros}" } else { zeros }
}
