import test_tabs { css, open_tab }
import ./page_helpers { open_with, sums }

with test_tabs

test "the first visit shows worked examples" {
  expect sums(open_tab("/")) == [
    "A: 1.2 + 6.5 = 7.7",
    "B: 5 + 20 = 25",
    "C: 1.007 + 1.008 + 1.110 + 8.000 + 30.000 = 41.125",
    "D: 1.005 + 1.120 = 2.125",
    "E waits: ? = 2.375",
  ]
}

test "the page fits a phone, even with the widest length" {
  tab = open_with("41.125 9999.999999")
  tab.resize(375, 800)
  expect not tab.overflows_horizontally(css("html"))
}

test "random use never breaks the page" {
  set_time_limit(3m)
  tab = open_tab("/")
  tab.run_random_steps(60)
  expect tab.is_visible("Gauge Block Stacks")
}
