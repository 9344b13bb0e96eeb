import test_tabs { css, role }
import ../page_helpers { add, comma_message, open_with, sums }

with test_tabs

test "a comma that could be a decimal mark adds nothing, and her typing stays" {
  set_time_limit(120s)
  tab = open_with("")
  for (typed, quoted) in [
    (",5", ",5"),
    ("2.5 ,5", ",5"),
    ("2,5,5,1", "2,5,5,1"),
    ("10,20,30", "10,20,30"),
    ("2.5,15,17.6", "2.5,15,17.6"),
  ] {
    add(tab, typed)
    expect sums(tab) == [] and tab.value("Lengths in millimetres") == typed
    expect tab.texts(role(:alert)) == [comma_message(quoted)]
  }
}

test "any other comma separates lengths" {
  set_time_limit(120s)
  tab = open_with("2.5,5.1,7.7")
  for typed in ["10, 20, 30,", "17.6,15", "40mm,50mm"] { add(tab, typed) }
  totals = tab.texts(css(".total .figure")).map(total => total.without_trailing_zeros())
  expect totals.join(" ") == "2.5 5.1 7.7 10 20 30 17.6 15 40 50"
}
