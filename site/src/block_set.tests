test "each standard set has as many blocks as its title says, and its listing reads back" {
  for standard in Standard.all {
    box = standard.contents()
    expect standard.title.ends_with(", {box.blocks().size} blocks")
    expect parse(box.listing(), box.unit) == box
  }
}

test "a row is a series or a list" {
  box = parse("1.1 to 1.3 by 0.1\n\n  5, 2 9  ", :millimetre)
  expect box.blocks().map(show) == ["1.1", "1.2", "1.3", "5", "2", "9"]
  expect box.listing() == "1.1 to 1.3 by 0.1\n5, 2, 9"
  expect box.has(2_000_000) and not box.has(3_000_000)
}

test "a listing with a mistake is refused" {
  expect parse("\n", :inch) fails Mistake.no_blocks
  expect parse("1 to 3 by 1\n2.0", :inch) fails Mistake.repeated(2_000_000)
  expect parse("1 to 3", :inch) fails Mistake.bad_series(_)
  expect parse(each("1 to 4 by 2", "4 to 1 by 1"), :inch) fails Mistake.uneven_series(_)
  expect parse(each("1 to 9999 by 0.000001", "1 to 200 by 1\n0.5"), :inch) fails Mistake.too_many
  expect parse("1 to 3 by 0", :inch) fails length.Misreading.not_positive(_)
}

fn is_read_back(rows: List<List<Int>>) -> Bool {
  json.try_decode<BlockSet>(`{"unit":"inch","rows":` + json.encode(rows) + "}") is not none
}

test "a saved box keeps the rules of a typed one" {
  expect is_read_back([[1, 2], [3]])
  expect not is_read_back([[1, 2, 1]]) and not is_read_back([[1, 2], [2]])
  expect not is_read_back([]) and not is_read_back([[]])
  expect is_read_back([List.filled_by(200, i => i + 1)])
  expect not is_read_back([List.filled_by(201, i => i + 1)])
}

test "any box's listing reads back, so opening the editor alters no size" (box: BlockSet) {
  expect parse(box.listing(), box.unit).rows == box.rows.filter(row => not row.is_empty())
}
