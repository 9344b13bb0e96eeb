import test_tabs { css, role }
import ../page_helpers { add, comma_message, open_with, sums, totals }

with test_tabs

test "a comma that could be a decimal mark adds nothing, and her typing stays" {
  set_time_limit(120s)
  tab = open_with("")
  for (typed, quoted) in [
    (",5", ",5"),
    ("2.5 ,5", ",5"),
    ("2,5,5,1", "2,5,5,1"),
    ("10,20,30", "10,20,30"),
    ("2.5,15,17.6", "2.5,15,17.6"),
  ] {
    add(tab, typed)
    expect sums(tab) == [] and tab.value("Lengths in millimetres") == typed
    expect tab.texts(role(:alert)) == [comma_message(quoted)]
  }
}

test "any other comma separates lengths" {
  set_time_limit(120s)
  tab = open_with("2.5,5.1,7.7")
  for typed in ["10, 20, 30,", "17.6,15", "40mm,50mm"] { add(tab, typed) }
  expect totals(tab).join(" ") == "2.5 5.1 7.7 10 20 30 17.6 15 40 50"
}

test "while the field is empty, the keys for Undo and Redo work there" {
  set_time_limit(120s)
  modifier = each("ctrl", "meta")
  tab = open_with("")
  for typed in ["2.5 5.1", "7.7"] {
    tab.type(css("#lengths"), typed)
    tab.press("enter")
  }

  all = sums(tab)
  expect all.size == 3
  tab.press("{modifier}+z")
  expect sums(tab) == all[..2] and tab.value(css("#lengths")) == ""
  tab.press("{modifier}+shift+z")
  expect sums(tab) == all and tab.value(css("#lengths")) == ""
  tab.click("Clear the sheet")
  tab.press("{modifier}+z")
  expect sums(tab) == all and tab.value(css("#lengths")) == "" and tab.is_focused(css("#lengths"))
}

test "in a field with nothing to undo, Ctrl+Z doesn't find its way to the sheet" {
  set_time_limit(120s)
  tab = open_with("2.5")
  tab.click("Change the length of stack A (2.5)")
  for _ in 0..3 { tab.press("ctrl+z") }
  expect sums(tab) == ["A: 2.5 = 2.5"] and tab.is_focused("Length of stack A")
}

test "with typing in the field, or in any other field, those keys leave the sheet alone" {
  set_time_limit(120s)
  tab = open_with("2.5")
  for typed in ["12", " "] {
    tab.type(css("#lengths"), typed)
    tab.press("ctrl+z")
    expect sums(tab) == ["A: 2.5 = 2.5"]
  }

  tab.type(css("#lengths"), "")
  for (button, field) in [
    ("Change the length of stack A (2.5)", "Length of stack A"),
    ("Change the box", "Sizes"),
  ] {
    tab.click(button)
    tab.type(field, "")
    tab.press("ctrl+z")
    expect tab.count(css(".column")) == 1
    tab.press("escape")
  }
}
