import test_tabs { BrowserTab, css, open_tab, role }
import ../page_helpers { add, comma_message, losses, open_with, strike, sums, use_sizes }

with test_tabs

test "her own box replaces the standard one, and a struck size stays struck" {
  tab = open_with("50")
  strike(tab, "50")
  use_sizes(tab, "24 26 50")
  expect tab.texts(css(".box h2, .block .size")) == ["Metric, 3 blocks", "24", "26", "50"]
  expect sums(tab) == ["A: 24 + 26 = 50"]
  add(tab, "24")
  expect tab.is_visible("The blocks that are left make no other length.")
}

test "a listing with a mistake changes nothing" {
  tab = open_with("50")
  use_sizes(tab, "1 to 3 by 1\n2")
  expect tab.texts(css("dialog [role=alert]"))
    == ["2 is listed twice. A box has one block of each size."]
  tab.click("Cancel")
  expect tab.count(css(".block")) == 87
}

test "a box's sizes keep the rule on commas, in a list or a series" {
  set_time_limit(120s)
  tab = open_with("")
  tab.click("Change the box")
  for (typed, quoted) in [("1,2,3", "1,2,3"), ("10 20\n1 to 9 by ,5", ",5")] {
    tab.type("Sizes", typed)
    tab.click("Use this box")
    expect tab.count(css(".block")) == 87 and tab.value("Sizes") == typed
    expect tab.texts(css("dialog [role=alert]")) == [comma_message(quoted)]
  }

  tab.type("Sizes", "1, 2, 3")
  tab.click("Use this box")
  expect tab.texts(css(".block .size")) == ["1", "2", "3"]
}

test "a box that's refused stays in the editor" {
  tab = open_with("50")
  use_sizes(tab, "1 2")
  tab.click("Leave it as it was")
  expect tab.value("Sizes") == "1 2"
}

fn click_outside(tab: BrowserTab) {
  tab.point_at(css("dialog"), -20.0, 20.0)
  tab.pointer_down()
  tab.pointer_up()
}

test "a stray click outside the editor doesn't lose the sizes that she has typed" {
  tab = open_with("50")
  tab.click("Change the box")
  tab.type("Sizes", "24 26")
  click_outside(tab)
  expect tab.value(css("textarea")) == "24 26"
}

type Mishap = outside_click | escape | standard_set | change_in_another_tab

test "whatever else would close or refill the editor, her typing stays until she gives it up" {
  set_time_limit(3m)
  tab = open_with("50")
  tab.click("Change the box")
  typed = each("24 26", "1 to")
  tab.type("Sizes", typed)
  match each(Mishap.all) {
    :outside_click => click_outside(tab)
    :escape => tab.press("escape")
    :standard_set => tab.click("Metric, 47 blocks")
    :change_in_another_tab => use_sizes(open_tab("/"), "50 60")
  }

  if tab.is_visible("Keep editing") { tab.click("Keep editing") }
  expect tab.value("Sizes") == typed
  tab.reload()
  expect tab.browser_messages() == ["Leave site?"]
}

test "typing can be discarded, and nothing is asked when there's none" {
  tab = open_with("50")
  tab.click("Change the box")
  tab.type("Sizes", "24 26")
  tab.click("Metric, 47 blocks")
  tab.click("Discard")
  expect tab.value("Sizes") == Standard.metric_47.contents().listing()
  tab.press("escape")
  expect tab.count(css("dialog")) == 0

  tab.click("Change the box")
  tab.type("Sizes", "24 26")
  tab.press("escape")
  tab.click("Discard")
  expect tab.count(css("dialog")) == 0 and tab.count(css(".block")) == 87
  expect tab.is_focused("Change the box")

  tab.click("Change the box")
  tab.click("Use this box")
  expect tab.count(css("dialog")) == 0
  tab.reload()
  expect tab.browser_messages().is_empty()
}

test "an inch box asks before it clears lengths that are in millimetres" {
  tab = open_with("2")
  strike(tab, "1")
  tab.click("Change the box")
  tab.click("Inch, 81 blocks")
  tab.click("Use this box")
  expect tab.is_visible("The sheet is cleared, since its lengths are in millimetres.")
  tab.click("Go ahead anyway")
  expect tab.is_visible("Lengths in inches") and tab.is_visible("0 in stacks · 81 free")
  add(tab, "2.6437 in")
  expect sums(tab) == ["A: 0.1007 + 0.1430 + 0.4000 + 2.0000 = 2.6437"]
}

test "a box that would forget a strike asks first, even when the sheet is empty" {
  tab = open_with("2")
  strike(tab, "50")
  tab.click("Clear the sheet")
  tab.click("Change the box")
  tab.click(each("Inch, 81 blocks", "Metric, 32 blocks"))
  tab.click("Use this box")
  expect losses(tab) == ["The page forgets that 50 is struck out."]
  tab.click("Leave it as it was")
  tab.click("Cancel")
  expect tab.is_visible("Block 50, struck out")
}

test "the finest and the longest figures reach the sheet as they were typed" {
  tab = open_with("50")
  use_sizes(tab, "0.000001 to 0.000003 by 0.000001\n.10005 50 9999.999990")
  add(tab, "9999.999993 0.100051")
  expect tab.texts(css(".block .size"))
    == ["0.000001", "0.000002", "0.000003", "0.10005", "50", "9999.99999"]
  expect sums(tab) == [
    "A: 50 = 50",
    "B: 0.000003 + 9999.999990 = 9999.999993",
    "C: 0.000001 + 0.100050 = 0.100051",
  ]
}
