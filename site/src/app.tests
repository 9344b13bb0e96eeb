import test_tabs { css, open_tab }
import ./page_helpers { messages, offers, open_with, reasons, strike, sums, switch_to }

with test_tabs

test "the job in README.md runs as it's shown there" {
  set_time_limit(120s)
  tab = open_with("7.7 50 2.125 2.375")
  (a, c, d) = ("A: 1.2 + 6.5 = 7.7", "C: 1.005 + 1.120 = 2.125", "D waits: ? = 2.375")
  expect sums(tab) == [a, "B: 50 = 50", c, d] and tab.is_visible("Can’t be made")
  expect reasons(tab) == ["It needs 1.005, which stack C (2.125) holds."]

  strike(tab, "50")
  expect messages(tab)[0] == "Stack B was rearranged." and sums(tab) == [a, "B: 20 + 30 = 50", c, d]
  expect offers(tab) == ["Build it in a new sitting", "Use 2.374 (−0.001)", "Use 2.376 (+0.001)"]

  tab.click("Build it in a new sitting")
  expect sums(tab) == [a, "B: 20 + 30 = 50", c] and tab.is_visible("3 stacks to build.")

  switch_to(tab, 2)
  expect sums(tab) == ["D: 1.005 + 1.370 = 2.375"] and tab.is_visible("Block 50, struck out")

  tab.set_printing(true)
  expect tab.texts(css(".sitting > h2")) == ["Sitting 1 of 2", "Sitting 2 of 2"]
}

test "the page fits a phone, even with the widest length" {
  tab = open_with("41.125 9999.999999")
  tab.resize(375, 800)
  expect not tab.overflows_horizontally(css("html"))
}

test "random use never breaks the page" {
  set_time_limit(3m)
  tab = open_tab("/")
  tab.run_random_steps(60)
  expect tab.is_visible("Gauge Block Stacks")
}
