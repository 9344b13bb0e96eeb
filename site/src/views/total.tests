import test_tabs { BrowserTab, role }
import ../page_helpers { comma_message, open_with, pins, reasons, sums }

with test_tabs

fn change_stack_a(tab: BrowserTab, text: Str) {
  tab.click("Change the length of stack A (7.7)")
  tab.type("Length of stack A", text)
  tab.click("Change")
}

test "a changed length keeps its letter and its pins" {
  tab = open_with("7.7 50")
  tab.click("Pin 6.5 in stack A")
  change_stack_a(tab, "10")
  expect sums(tab) == ["A: 3.5 + 6.5 = 10.0", "B: 50 = 50"] and pins(tab) == ["6.5"]
}

test "a change that can't be made is refused" {
  tab = open_with("7.7 2.125")
  change_stack_a(tab, "2.375")
  expect tab.is_visible("Stack A wasn’t changed to 2.375")
  expect reasons(tab) == ["It needs 1.005, which stack B (2.125) holds."]
  tab.click("Leave it as it was")
  expect sums(tab)[0] == "A: 1.2 + 6.5 = 7.7"
}

test "a change that only its pins prevent offers to unpin them" {
  tab = open_with("7.7")
  tab.click("Pin all of stack A")
  change_stack_a(tab, "5")
  tab.click("Unpin its blocks")
  expect sums(tab) == ["A: 5 = 5"] and pins(tab).is_empty()
}

test "a mistaken change is explained, and forgotten if it's abandoned" {
  tab = open_with("7.7")
  change_stack_a(tab, "8 9")
  expect tab.texts(role(:alert)) == ["Type one length."]
  tab.press("escape")
  tab.click("Change the length of stack A (7.7)")
  expect tab.value("Length of stack A") == "7.7"
}

test "a length isn't changed to one with a decimal comma" {
  set_time_limit(120s)
  tab = open_with("7.7")
  change_stack_a(tab, ",5")
  expect sums(tab) == ["A: 1.2 + 6.5 = 7.7"] and tab.value("Length of stack A") == ",5"
  expect tab.texts(role(:alert)) == [comma_message(",5")]
}
