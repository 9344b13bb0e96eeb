import ./helpers { mm, mms }

fn completion_of(length: Str, pins: Str, limit: Int) -> Completion {
  stack = Stack { letter: 0, length: mm(length), pins: mms(pins) }
  Completion(stack, Supply(mms("1 2 3 4 8")), limit)
}

test "a pin counts towards the length and the limit, and isn't used twice" {
  var budget = Budget(10_000)
  expect completion_of("8", "4", 3).exact(edit budget) == mms("1 3 4")
  expect completion_of("8", "4", 2).exact(edit budget) is none
  expect completion_of("5", "4 1", 2).exact(edit budget) == mms("1 4")
  expect completion_of("5", "4 1", 1).exact(edit budget) is none
}

test "a spared block is taken only if the stack can't do without it" {
  var budget = Budget(10_000)
  expect completion_of("12", "8", 3).exact(edit budget, spared: mms("4")) == mms("1 3 8")
  expect completion_of("12", "8", 2).exact(edit budget, spared: mms("4")) == mms("4 8")
}

test "the nearest lengths on each side have the pins too" {
  var budget = Budget(10_000)
  completion = completion_of("8", "4", 2)
  expect completion.below(mm("8"), edit budget) == mms("3 4")
  expect completion.above(mm("8"), edit budget) == mms("4 8")
  expect completion.below(mm("5"), edit budget) == mms("4")
  expect completion.below(mm("4"), edit budget) is none
  expect completion.above(mm("12"), edit budget) is none
}
