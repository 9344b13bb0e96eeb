import test_tabs { css }
import ../helpers { job_of, large_micrometer, small_box }
import ../page_helpers {
  open_in_two_sittings, open_job, open_with, reasons, strike, switch_to, totals,
}

with test_tabs

const titles = ".sitting > h2"

test "each sitting is printed in order with its own sums and box, whichever is shown" {
  set_time_limit(3m)
  tab = open_job(job_of(small_box(), 2, ["1 6", "2 5", "4 7"]))
  switch_to(tab, each(1..=3))
  expect tab.texts(css(titles)).size == 0 and tab.texts(css(".box")).size == 1

  tab.set_printing(true)
  expect tab.texts(css("{titles}, .total .figure, .taken :is(.size, .tag)")).join(" ")
    == "Sitting 1 of 3 1 6 1 A 2 B 4 B Sitting 2 of 3 2 5 1 D 2 C 4 D Sitting 3 of 3 4 7 4 E"
  expect tab.texts(css(".column li")).join(" ") == "1 2 4 2 1 4 4 ?"
  expect reasons(tab) == ["It needs 4, which stack E (4) holds."]
  expect tab.texts(css(".unit")).size == 3 and tab.texts(css(".block")).size == 12
  expect tab.texts(css("[role=tab], .tool, .offers, .hint, .box header button")).size == 0
}

test "a sitting that isn't shown is printed with its tally, its pins and the strikes" {
  set_time_limit(3m)
  tab = open_in_two_sittings("2.125 2.375 50")
  strike(tab, "50")
  tab.click("Pin 20 in stack C")
  switch_to(tab, 2)
  tab.set_printing(true)
  expect tab.texts(css("{titles}, .column :is(.tag, .figure), .tally, .summary, .box .struck")) == [
    "Sitting 1 of 2",
    "A", "1.005", "1.120", "2.125",
    "C", "20", "30", "50",
    "2 stacks to build.",
    "4 in stacks · 82 free · 1 struck out",
    "50",
    "Sitting 2 of 2",
    "B", "1.005", "1.370", "2.375",
    "1 stack to build.",
    "2 in stacks · 84 free · 1 struck out",
    "50",
  ]
  expect tab.texts(css(".other .block:has(svg) :is(.size, .tag)")) == ["20", "C"]
  expect tab.count(css(".block svg")) == 1
}

test "a micrometer's planned lengths are each printed once, within the width of the paper" {
  set_time_limit(3m)
  tab = open_with(large_micrometer)
  tab.click("Plan the sittings")
  tab.resize(718, 1000)
  tab.set_printing(true)
  expect tab.texts(css(titles)) == ["Sitting 1 of 2", "Sitting 2 of 2"]
  expect totals(tab).sorted().join(" ") == large_micrometer
  expect not tab.overflows_horizontally(css("html"))
}

test "a lone sitting is printed with no heading" {
  tab = open_job(job_of(small_box(), 2, ["1"]))
  tab.set_printing(true)
  expect tab.texts(css(titles)).size == 0 and tab.texts(css(".column")).size == 1
}
