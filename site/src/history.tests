import test_tabs { open_tab }
import ./page_helpers { add, open_with, strike, sums }

with test_tabs

test "Undo and Redo step over choices, and a refused one isn't a step" {
  tab = open_with("50 2.125")
  strike(tab, "50")
  strike(tab, "1.005")
  tab.click("Leave it as it was")
  tab.click("Undo")
  expect sums(tab)[0] == "A: 50 = 50"
  tab.press("ctrl+shift+z")
  expect sums(tab)[0] == "A: 20 + 30 = 50" and tab.is_disabled("Redo")
  tab.press("ctrl+z")
  expect sums(tab)[0] == "A: 50 = 50"
}

test "another tab's work can't be erased by Undo, or by a refusal that was left open" {
  tab = open_with("2.125")
  strike(tab, "1.005")
  expect tab.is_visible("Go ahead anyway")
  add(open_tab("/"), "60")
  expect not tab.is_visible("Go ahead anyway") and tab.is_disabled("Undo")
  expect sums(tab)[1] == "B: 60 = 60"
}
