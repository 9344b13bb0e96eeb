import test_tabs
import ../page_helpers { offers, open_with, reasons, sums }

with test_tabs

test "a waiting length names the stack that holds its block, and offers nearby lengths" {
  tab = open_with("50 2.125 2.375")
  expect reasons(tab) == ["It needs 1.005, which stack B (2.125) holds."]
  expect sums(tab)[2] == "C waits: ? = 2.375"
  expect offers(tab) == ["Use 2.374 (−0.001)", "Use 2.376 (+0.001)"]
  tab.click("Use 2.376 (+0.001)")
  expect sums(tab) == ["A: 50 = 50", "B: 1.005 + 1.120 = 2.125", "C: 1.006 + 1.370 = 2.376"]
  expect reasons(tab).is_empty()
}

test "a length that's asked for twice is told of all the blocks that its twin holds" {
  expect reasons(open_with("2.125 2.125"))
    == ["It needs 1.005 and 1.12, which stack A (2.125) holds."]
}

test "a waiting length is built when the stack in its way is removed" {
  tab = open_with("2.125 2.375")
  tab.click("Remove stack A")
  expect sums(tab) == ["B: 1.005 + 1.370 = 2.375"]
}

test "a length that takes too many blocks can have the limit raised" {
  tab = open_with("450")
  expect reasons(tab) == ["It takes 6 blocks, and the limit is 5."]
  expect offers(tab) == ["Use 400 (−50)", "Allow 6 blocks"]
  tab.click("Allow 6 blocks")
  expect sums(tab) == ["A: 50 + 60 + 70 + 80 + 90 + 100 = 450"]
}

test "a length that the box can't make isn't rounded" {
  tab = open_with("0.2 10.0004 900")
  expect sums(tab) == ["A waits: ? = 0.2", "B waits: ? = 10.0004", "C waits: ? = 900"]
  expect reasons(tab) == [
    "It’s shorter than any block in the box.",
    "No stack from this box adds up to it, even with 10 blocks.",
    "It’s longer than all the blocks together.",
  ]
  expect offers(tab)
    == ["Use 0.5 (+0.3)", "Use 10 (−0.0004)", "Use 10.001 (+0.0006)", "Use 400 (−500)"]
}
