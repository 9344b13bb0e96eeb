import test_tabs { open_tab }
import ./page_helpers { sums }

test "the first visit shows worked examples" with test_tabs {
  expect sums(open_tab("/")) == [
    "A: 1.2 + 6.5 = 7.7",
    "B: 5 + 20 = 25",
    "C: 1.007 + 1.008 + 1.110 + 8.000 + 30.000 = 41.125",
    "D: 1.005 + 1.120 = 2.125",
    "E waits: ? = 2.375",
  ]
}
