import test_tabs { open_tab }
import ./page_helpers { sums }

with test_tabs

test "the first visit shows worked examples" {
  expect sums(open_tab("/")) == [
    "A: 1.2 + 6.5 = 7.7",
    "B: 1.4 + 2.0 + 9.5 = 12.9",
    "C: 1.25 + 1.45 + 7.50 + 10.00 = 20.20",
    "D: 5 + 20 = 25",
    "E: 1.005 + 1.120 + 9.000 + 30.000 = 41.125",
    "F: 1.007 + 1.008 + 1.360 + 60.000 = 63.375",
  ]
}
