// Lengths, as they're typed and shown. They're whole numbers throughout, so nothing is rounded.
import json { Json }

pub const max_places = 6
pub const one_unit = 1_000_000
pub const longest = 10_000 * one_unit - 1

// A count of millionths of the box's unit.
pub type Length = Int where 1 <= it <= longest

const zero = ascii_set("0")

// The millionths that a figure stands for, by place value. It's none unless the figure is digits
// with at most one point, and is a whole number of millionths.
pub spec fn value_of(figure: [u8]) -> Int? {
  (whole, after_point) = figure.cut('.')
  fraction = after_point else []
  if not are_digits(whole) or not are_digits(fraction) { return none }
  if any place in 6..fraction.size { fraction[place] != '0' } { return none }
  value_of_digits(whole, 10) * 1_000_000 + millionths_in(fraction)
}

spec fn are_digits(text: [u8]) -> Bool {
  every c in text { '0' <= c <= '9' }
}

spec fn millionths_in(fraction: [u8]) -> Int {
  digit_at(fraction, 0) * 100_000
    + digit_at(fraction, 1) * 10_000
    + digit_at(fraction, 2) * 1000
    + digit_at(fraction, 3) * 100
    + digit_at(fraction, 4) * 10
    + digit_at(fraction, 5)
}

spec fn digit_at(fraction: [u8], place: Int) -> Int {
  if 0 <= place < fraction.size { Int(fraction[place]) - '0' } else { 0 }
}

pub table Unit | symbol: Str | plural: Str {
  millimetre   | "mm"        | "millimetres"
  inch         | "in"        | "inches"
}

pub Unit is Json

// Each case holds the word that couldn't be read.
pub type Misreading =
  | not_a_number(Text)
  | not_positive(Text)
  | too_long(Text)
  | too_fine(Text)
  | unclear_comma(Text)

pub fn Misreading.message(self) -> Text {
  match self {
    :not_a_number(word) => "“{word}” isn’t a length. Write a plain number, such as 12.9."
    :not_positive(word) => "“{word}” is too short. A length has to be more than zero."
    :too_long(word) => "“{word}” is too long. A length has to be under 10000."
    :too_fine(word) =>
      "“{word}” has more than {max_places} decimal places, and nothing is rounded here."
    :unclear_comma(word) => "“{word}” has a comma that could be a decimal mark. "
      + "Use a point for decimals, and a space between lengths."
  }
}

pub fn parse(word: Str) -> Length {
  // What she types is read exactly, and is only refused if it isn't a length under 10000.
  claim if succeeds { value_of(word) == result }
  claim succeeds == (value_of(word) is some(value) and 0 < value < 10_000_000_000)

  digits = word.strip_prefix("-") else word
  (whole, after_point) = digits.cut('.')
  fraction = after_point else ""
  figures = "{whole}{fraction}"
  if figures.is_empty() or not figures.bytes.all(c => c.is_digit()) {
    fail Misreading.not_a_number(word)
  }

  if word.starts_with("-") or figures.bytes.all(c => c == '0') {
    fail Misreading.not_positive(word)
  }

  if fraction.trim_end_chars(zero).size > max_places { fail Misreading.too_fine(word) }

  units = if whole.is_empty() { some(0) } else { whole.bytes.parse_digits(10) }
  var count = units else fail Misreading.too_long(word)
  if count > longest / one_unit { fail Misreading.too_long(word) }
  for place in 0..max_places {
    count = count * 10 + Int((fraction.get(place) else '0') - '0')
  }

  Length(count)
}

// Reads lengths that have spaces, commas or semicolons between them, and perhaps the unit's symbol.
pub fn parse_list(text: Str, unit: Unit) -> List<Length> {
  // Every figure is read, in order, and none is made up.
  claim if succeeds { result == values_in(text, unit) }

  // A comma that could be a decimal mark is never taken for a gap between lengths.
  claim if has_decimal_comma(text) { fails }

  refuse_unclear_commas(text, unit)
  spaced = text.replace(";", " ")
  words = spaced.words().list()
  var lengths = List<Length>()
  for at, word in words {
    invariant lengths == words[..at].flat_map(it => values_in_word(it, unit))

    lengths.append(parse_word(word, unit))
  }

  lengths
}

fn parse_word(word: Str, unit: Unit) -> List<Length> {
  claim if succeeds { result == values_in_word(word, unit) }

  parts = word.split(',').list()
  var lengths = List<Length>()
  for part in parts {
    number = part.strip_suffix(unit.symbol) else part
    if not number.is_empty() { lengths.push(parse(number)) }
  }

  lengths
}

pub spec fn values_in(text: [u8], unit: Unit) -> [Int] {
  text.replace(";", " ").word_list().flat_map(word => values_in_word(word, unit))
}

spec fn values_in_word(word: [u8], unit: Unit) -> [Int] {
  word.parts(',').flat_map(part => values_in_part(part, unit))
}

// A figure that has no value counts as 0, which no length equals.
spec fn values_in_part(part: [u8], unit: Unit) -> [Int] {
  figure = part.strip_suffix(unit.symbol) else part
  if figure.size == 0 { [] } else { [value_of(figure) else 0] }
}

pub spec fn has_decimal_comma(text: [u8]) -> Bool {
  any at in 0..text.size { is_decimal_comma(text, at) }
}

// Its figure begins as a decimal would: with the whole part, if any, and then the mark and a digit.
spec fn is_decimal_comma(text: [u8], at: Int) -> Bool {
  text.get(at) == ',' and text.get(at + 1) is some('0'..='9') and any start in 0..=at {
    starts_a_figure(text, start) and every i in start..at { '0' <= text[i] <= '9' }
  }
}

spec fn starts_a_figure(text: [u8], at: Int) -> Bool {
  before = text.get(at - 1) else ' '
  before.is_space() or before == ',' or before == ';'
}

// "2,5" is two and a half in much of the world, so it mustn't be taken for 2 and 5. A comma before
// a digit is only a gap if the figure before it already has its point, or ends in its unit.
pub fn refuse_unclear_commas(text: Str, unit: Unit) {
  claim if has_decimal_comma(text) { fails }

  var figure_start = 0
  for at, c in text.bytes {
    invariant figure_start <= at
      and every i in figure_start + 1..=at { not starts_a_figure(text, i) }

    // Each comma that it has passed is a gap between lengths.
    invariant every i in 0..at { not is_decimal_comma(text, i) }

    is_unclear = c == ','
      and text.get(at + 1) is some('0'..='9')
      and not text[figure_start..at].has('.')
      and not ends_in_unit(text[..at], unit)
    if is_unclear { fail Misreading.unclear_comma(word_around(text, at)) }
    if c.is_space() or c is ',' | ';' { figure_start = at + 1 }
  }
}

// "40 mm" does, just as "40mm" does, but a symbol that follows no number isn't a figure.
fn ends_in_unit(text: Str, unit: Unit) -> Bool {
  number = text.strip_suffix(unit.symbol) else return false
  number.trim_end().bytes.last() is some('0'..='9' | '.')
}

fn word_around(text: Str, at: Int) -> Str {
  space_before = text.bytes[..at].find_last_where(c => c.is_space()) else -1
  rest = text[space_before + 1..]
  rest[..rest.bytes.find_where(c => c.is_space()) else rest.size]
}

// Writes a length with no trailing zeros, as in "12.9" or "25".
pub fn show(length: Length) -> Text {
  claim value_of(result) == length

  (whole, places) = (length / one_unit, (length % one_unit).zero_pad(max_places))
  fraction = places.trim_end_chars(zero)
  if fraction.is_empty() { "{whole}" } else { "{whole}.{fraction}" }
}

// The fewest decimal places in which every one of these can be written exactly.
pub fn places_for(lengths: [Length]) -> Int {
  lengths.map(length => (show(length).cut('.').1 else "").size).max() else 0
}

// What to write after `show(length)` to line it up with figures that have this many places.
pub fn padding(length: Length, places: Int) -> Text {
  claim value_of(show(length).bytes + result.bytes) == length

  own_places = places_for([length])
  if places <= own_places { return "" }
  zeros = "0".repeat(places - own_places)
  if own_places == 0 { ".{zeros}" } else { zeros }
}
