test "a length is read exactly" {
  expect parse("12.9") == 12_900_000
  expect parse(".10005") == 100_050
  expect parse("25.") == 25_000_000
  expect parse("1.00500000000") == 1_005_000
  expect parse("0.000001") == 1
  expect parse("000000000000000000000007") == 7_000_000
  expect parse("9999.999999") == longest
}

test "what isn't a length is refused, and never rounded" {
  expect parse("1.0000001") fails Misreading.too_fine(_)
  expect parse("0.0") fails Misreading.not_positive(_)
  expect parse("-3") fails Misreading.not_positive(_)
  expect parse("10000") fails Misreading.too_long(_)
  expect parse("99999999999999999999999") fails Misreading.too_long(_)
  expect parse(each("", ".", "1.2.3", "1e3", "ten", "1/2")) fails Misreading.not_a_number(_)
}

test "a list may use spaces, commas, semicolons and its own unit" {
  lengths = parse_list(" 2.5, 5.1,7.7;10mm\n15 mm 1, 2, 3", :millimetre)
  expect lengths.map(show) == ["2.5", "5.1", "7.7", "10", "15", "1", "2", "3"]
  expect parse_list(" , ", :inch).is_empty()
  expect parse_list("1 in", :millimetre) fails Misreading.not_a_number(_)
}

test "a comma that may be a decimal mark is refused" {
  expect parse_list(each("2,5", "2,5, 5,1", "1,000.5"), :millimetre) fails Misreading.unclear_comma(
    _
  )
}

test "an inch length with no zero before its comma isn't taken for a whole number" {
  expect parse_list(",125 ,250", :inch) fails Misreading.unclear_comma(",125")
}

test "the word with the comma is quoted, and not the rest of the list" {
  expect parse_list("7.7 2.5,15,17.6\t8", :inch) fails Misreading.unclear_comma("2.5,15,17.6")
  expect parse_list("½ ±,5° ¼", :inch) fails Misreading.unclear_comma("±,5°")
}

test "only a figure's own unit makes its comma a gap" {
  typed = each("mm,5", "40, mm,5", "40mm mm,5", "40in,5")
  expect parse_list(typed, :millimetre) fails Misreading.unclear_comma(_)
}

// The ways to write a figure. One that's left out puts two gaps together, or one at an end.
table Figure  | text: Str | value: Str | has_point_or_unit: Bool {
  left_out    | ""        | ""         | false
  whole       | "15"      | "15"       | false
  decimal     | "2.5"     | "2.5"      | true
  point_first | ".5"      | "0.5"      | true
  point_last  | "7."      | "7"        | true
  with_unit   | "40mm"    | "40"       | true
  spaced_unit | "60 mm"   | "60"       | true
}

test "a comma before a digit needs a point or a unit before it, and any other comma is a gap" {
  unit = each(Unit.all)
  figures = [each(Figure.all), each(Figure.all), each(Figure.all)]
  gaps = [each(",", " ", ";"), each(",", " ", ";")]
  text = figures[0].text + gaps[0] + figures[1].text + gaps[1] + figures[2].text
  typed = text.replace("mm", unit.symbol)
  is_unclear = [0, 1].any(at => {
    is_before_digit = figures[at + 1].text.get(0) is some('0'..='9')
    gaps[at] == "," and is_before_digit and not figures[at].has_point_or_unit
  })

  if is_unclear {
    expect parse_list(typed, unit) fails Misreading.unclear_comma(_)
  } else {
    written = figures.filter(figure => figure != :left_out)
    expect parse_list(typed, unit).map(show).join(" ") == written.map(it => it.value).join(" ")
  }
}

test "figures are padded to line up" {
  expect places_for([100_000_000, 1_005_000, 1_200_000]) == 3
  expect (show(100_000_000), padding(100_000_000, 3)) == ("100", ".000")
  expect (show(1_200_000), padding(1_200_000, 3)) == ("1.2", "00")
  expect padding(25_000_000, 0) == ""
}

test "what's shown reads back as the same length" (length: Length) {
  expect parse(show(length) + padding(length, each(0..=max_places))) == length
}

// The library's decimals are a second opinion on `value_of`, which the claims take on trust.
type Reference = Decimal(6)

test "a length is read and shown as the library's decimals are" (length: Length) {
  in_full = Reference.units(length).text()
  expect parse(in_full) == length
  expect show(length) == in_full.without_trailing_zeros()
}

test "any list of lengths is accepted" (lengths: List<Length>, unit: Unit) {
  separator = each(" ", ", ", ";", "\n", "{unit.symbol}, ")
  expect parse_list(lengths.map(show).join(separator), unit) == lengths
}
