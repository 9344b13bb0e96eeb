import test_tabs { css }
import ../page_helpers { add, losses, offers, open_with, pins, press_block, reasons, strike, sums }

with test_tabs

test "a pinned block stays where it is, until it's unpinned" {
  tab = open_with("21.005")
  tab.click("Pin 1.005 in stack A")
  add(tab, "2.125")
  expect sums(tab) == ["A: 1.005 + 20.000 = 21.005", "B waits: ? = 2.125"]
  expect reasons(tab) == ["It needs 1.005, which stack A (21.005) has pinned."]
  expect pins(tab) == ["1.005"] and tab.is_visible("Block 1.005, pinned in stack A")
  tab.click("Pin 1.005 in stack A")
  expect sums(tab)[1] == "B: 1.005 + 1.120 = 2.125"
    and reasons(tab).is_empty()
    and pins(tab).is_empty()
}

test "a block is pinned from the box, and the stack that had it is rearranged" {
  tab = open_with("100 60 5")
  press_block(tab, "60")
  expect tab.texts(css("[role=menuitem]"))
    == ["Strike out 60", "Pin in stack A (100)", "Pin in stack B (60)"]
  tab.click("Pin in stack A (100)")
  expect sums(tab) == ["A: 40 + 60 = 100", "B: 10 + 50 = 60", "C: 5 = 5"]
  press_block(tab, "60")
  tab.click("Unpin from stack A (100)")
  expect sums(tab) == ["A: 100 = 100", "B: 60 = 60", "C: 5 = 5"]
}

test "a whole stack is pinned at once, and striking one of its blocks is refused" {
  tab = open_with("7.7")
  tab.click("Pin all of stack A")
  strike(tab, "6.5")
  expect losses(tab) == ["Stack A (7.7) loses its pin on 6.5."]
  tab.click("Leave it as it was")
  expect pins(tab) == ["1.2", "6.5"]
  strike(tab, "6.5")
  tab.click("Go ahead anyway")
  expect sums(tab) == ["A: 1.0 + 1.2 + 5.5 = 7.7"] and pins(tab) == ["1.2"]
}

test "a pin that no stack could include is refused" {
  tab = open_with("7.7")
  press_block(tab, "7.5")
  tab.click("Pin in stack A (7.7)")
  expect tab.is_visible("7.5 wasn’t pinned in stack A")
  expect reasons(tab) == ["No stack of this length can include 7.5."]
  expect offers(tab) == ["Use 7.5 (−0.2)", "Use 8 (+0.3)"]
  tab.click("Leave it as it was")
  expect sums(tab) == ["A: 1.2 + 6.5 = 7.7"] and pins(tab).is_empty()
}

test "a waiting length can take its block from the stack that holds it" {
  tab = open_with("2.125 2.375")
  press_block(tab, "1.005")
  tab.click("Pin in stack B (2.375)")
  expect tab.texts(css("dialog .reasons")) == ["It needs 1.005, which stack B (2.375) has pinned."]
  tab.click("Use 2.126 (+0.001)")
  expect sums(tab) == ["A: 1.006 + 1.120 = 2.126", "B: 1.005 + 1.370 = 2.375"]
}

test "a pin too many is refused, and nearby lengths are still offered" {
  tab = open_with("7.7")
  tab.type("Blocks per stack", "Up to 2")
  tab.click("Pin all of stack A")
  press_block(tab, "5")
  tab.click("Pin in stack A (7.7)")
  expect offers(tab) == ["Unpin the rest and use 7.5 (−0.2)", "Unpin the rest and use 8 (+0.3)"]
}

test "an offer that's taken after a pin too many leaves that block pinned" {
  tab = open_with("7.7")
  tab.type("Blocks per stack", "Up to 2")
  tab.click("Pin all of stack A")
  press_block(tab, "5")
  tab.click("Pin in stack A (7.7)")
  tab.click(offers(tab)[0])
  expect tab.is_visible("Block 5, pinned in stack A")
}

test "a pin that only the stack's other pins prevent can take their place" {
  tab = open_with("7.7")
  tab.click("Pin all of stack A")
  press_block(tab, "5.5")
  tab.click("Pin in stack A (7.7)")
  tab.click("Unpin the rest")
  expect sums(tab) == ["A: 1.0 + 1.2 + 5.5 = 7.7"] and pins(tab) == ["5.5"]
}

test "a waiting length shows its pinned block, which can be unpinned there" {
  tab = open_with("7.7")
  press_block(tab, "7.5")
  tab.click("Pin in stack A (7.7)")
  tab.click("Go ahead anyway")
  expect sums(tab) == ["A waits: 7.5 + ? = 7.7"]
  tab.click("Pin 7.5 in stack A")
  expect sums(tab) == ["A: 1.2 + 6.5 = 7.7"]
}
