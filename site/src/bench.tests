import ./helpers { box_of, mm, mms }

// Tries a second stack beside 3 = 1 + 2, where 9 is struck out and the limit is two blocks.
fn accepts(length: Str, blocks: Str, pins: Str = "", letter: Letter = 1) -> Bool {
  first = Stack { letter: 0, length: mm("3"), blocks: mms("1 2") }
  second = Stack { letter, length: mm(length), blocks: mms(blocks), pins: mms(pins) }
  draft = Draft { box: box_of("1 to 9 by 1"), struck: mms("9"), limit: 2, stacks: [first, second] }
  Bench.from_draft(draft) is not none
}

test "a draft that keeps the rules becomes a bench" {
  expect accepts("7", "3 4")
  expect accepts("7", "3 4", pins: "4")
  expect accepts("70", "", pins: "4")
}

test "a stack has to add up exactly, within the limit" {
  expect not accepts("7.000001", "3 4")
  expect not accepts("12", "3 4 5")
}

test "a block can't appear twice" {
  expect not accepts("8", "4 4")
  expect not accepts("7", "2 5")
  expect not accepts("70", "", pins: "2")
}

test "a block can't be struck out or missing from the box" {
  expect not accepts("9", "9")
  expect not accepts("10", "10")
  expect not accepts("70", "", pins: "9")
}

test "a stack needs its pins and a letter of its own" {
  expect not accepts("7", "3 4", pins: "5")
  expect not accepts("7", "3 4", letter: 0)
}

test "a sheet that the first release saved is still read" {
  saved = `{"box":{"unit":"millimetre","rows":[[1,2],[4,8]]},"struck":[8],"limit":2,"stacks":[`
    + `{"letter":0,"length":3,"blocks":[1,2],"pins":[2],"is_undecided":true},`
    + `{"letter":1,"length":12,"blocks":[],"pins":[4],"is_undecided":false}]}`
  expect json.encode(json.decode<Bench>(saved)) == saved
}
