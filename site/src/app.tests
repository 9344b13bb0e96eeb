import test_tabs { css, open_tab }
import ./page_helpers { open_with }

with test_tabs

test "the page fits a phone, even with the widest length" {
  tab = open_with("41.125 9999.999999")
  tab.resize(375, 800)
  expect not tab.overflows_horizontally(css("html"))
}

test "random use never breaks the page" {
  set_time_limit(3m)
  tab = open_tab("/")
  tab.run_random_steps(60)
  expect tab.is_visible("Gauge Block Stacks")
}
