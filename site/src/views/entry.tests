import test_tabs { css, role }
import ../page_helpers { add, comma_message, open_with, sums, totals }

with test_tabs

test "lengths are added together, and a stack keeps its letter when another goes" {
  tab = open_with("7.7, 50 1.005mm")
  expect sums(tab) == ["A: 1.2 + 6.5 = 7.7", "B: 50 = 50", "C: 1.005 = 1.005"]
  expect tab.value("Lengths in millimetres") == ""
  tab.click("Remove stack B")
  expect sums(tab) == ["A: 1.2 + 6.5 = 7.7", "C: 1.005 = 1.005"]
}

test "a list with a mistake adds nothing, and stays to be corrected" {
  tab = open_with("7.7 1O.3")
  expect tab.texts(role(:alert)) == ["“1O.3” isn’t a length. Write a plain number, such as 12.9."]
  expect sums(tab).is_empty() and tab.value("Lengths in millimetres") == "7.7 1O.3"
  add(tab, " ")
  expect tab.texts(role(:alert)) == ["Type a length, or several with spaces between them."]
  add(tab, "7.7 10.3")
  expect sums(tab).size == 2 and tab.count(role(:alert)) == 0
}

test "the sheet takes a length for each letter, and no more" {
  set_time_limit(120s)
  tab = open_with("0.1 ".repeat(25))
  add(tab, "1 2")
  expect tab.is_visible("The sheet holds 26 lengths, so there’s room for only 1 more.")
  add(tab, "1")
  expect tab.texts(css(".column:last-of-type :is(.tag, .figure)")) == ["Z", "1", "1"]
  add(tab, "2")
  expect tab.is_visible("The sheet is full, with 26 lengths. Remove one first.")
}

test "a comma that could be a decimal mark adds nothing, and her typing stays" {
  set_time_limit(120s)
  tab = open_with("")
  for (typed, quoted) in [
    (",5", ",5"),
    ("2.5 ,5", ",5"),
    ("2,5,5,1", "2,5,5,1"),
    ("10,20,30", "10,20,30"),
    ("2.5,15,17.6", "2.5,15,17.6"),
  ] {
    add(tab, typed)
    expect sums(tab) == [] and tab.value("Lengths in millimetres") == typed
    expect tab.texts(role(:alert)) == [comma_message(quoted)]
  }
}

test "any other comma separates lengths" {
  set_time_limit(120s)
  tab = open_with("2.5,5.1,7.7")
  for typed in ["10, 20, 30,", "17.6,15", "40mm,50mm"] { add(tab, typed) }
  expect totals(tab).join(" ") == "2.5 5.1 7.7 10 20 30 17.6 15 40 50"
}
