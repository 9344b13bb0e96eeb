import test_tabs { css }
import ../page_helpers { add, offers, open_with, reasons, strike, sums }

with test_tabs

test "the box shows every block, and where each has gone" {
  tab = open_with("7.7 50")
  expect tab.texts(css(".box h2, .box .summary")) == ["Metric, 87 blocks", "3 in stacks · 84 free"]
  expect tab.count(css(".block")) == 87
  expect tab.texts(css(".taken .size, .taken .tag")) == ["1.2", "A", "6.5", "A", "50", "B"]
}

test "a struck block leaves its stack, and returns when it's put back" {
  tab = open_with("7.7 50")
  strike(tab, "50")
  expect sums(tab) == ["A: 1.2 + 6.5 = 7.7", "B: 20 + 30 = 50"]
  expect tab.texts(css(".box .struck")) == ["50"]
  expect tab.is_visible("4 in stacks · 82 free · 1 struck out")
  tab.click("Block 50, struck out")
  tab.click("Put 50 back")
  expect sums(tab) == ["A: 1.2 + 6.5 = 7.7", "B: 50 = 50"]
}

test "striking a block that a stack can't do without is refused, unless she insists" {
  tab = open_with("2.125")
  strike(tab, "1.005")
  expect tab.is_visible("1.005 wasn’t struck out")
  expect offers(tab) == ["Use 2.124 (−0.001)", "Use 2.126 (+0.001)"]
  tab.click("Leave it as it was")
  expect sums(tab) == ["A: 1.005 + 1.120 = 2.125"] and tab.count(css(".box .struck")) == 0

  strike(tab, "1.005")
  tab.click("Go ahead anyway")
  expect reasons(tab) == ["It needs 1.005, which is struck out."]
  expect sums(tab) == ["A waits: ? = 2.125"]
  tab.click(each("Put back 1.005", "Put back all struck blocks"))
  expect sums(tab) == ["A: 1.005 + 1.120 = 2.125"] and tab.count(css(".box .struck")) == 0
}

test "she's asked to put back only the struck block that the length needs" {
  tab = open_with("2")
  strike(tab, "1.005")
  strike(tab, "50")
  tab.type("Blocks per stack", "Up to 3")
  add(tab, "51.005")
  expect reasons(tab) == ["It needs 1.005, which is struck out."]
  expect offers(tab)[2..] == ["Put back 1.005", "Allow 4 blocks"]
  tab.click("Put back 1.005")
  expect tab.texts(css(".box .struck")) == ["50"]
}
