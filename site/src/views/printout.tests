import test_tabs { css, open_tab }
import ../helpers { job_of, large_micrometer, small_box }
import ../page_helpers {
  add, open_in_two_sittings, open_job, open_with, pins, reasons, strike, sums, switch_to, totals,
}

with test_tabs

// The width of A4 paper inside its margins, in pixels.
const paper_width = 718

const titles = ".sitting > h2"

test "a printout has the sums, pins, reasons and the box, and none of the controls" {
  tab = open_with("7.7 50 2.125 2.375")
  tab.click("Pin 1.2 in stack A")
  strike(tab, "50")
  controls = [
    "Undo",
    "Print",
    "Lengths in millimetres",
    "Blocks per stack",
    "Plan the sittings",
    "Clear the sheet",
    "Remove stack A",
    "Pin all of stack A",
    "Move stack A",
    "Use 2.376 (+0.001)",
    "Change the box",
    "Press a figure to pin that block, or a total to change it.",
    "Press a block to strike it out, or to pin it in a stack.",
    "Stack B was rearranged.",
  ]
  expect controls.all(control => tab.is_visible(control))

  tab.set_printing(true)
  expect controls.filter(control => tab.is_visible(control)) == []
  expect sums(tab)
    == ["A: 1.2 + 6.5 = 7.7", "B: 20 + 30 = 50", "C: 1.005 + 1.120 = 2.125", "D waits: ? = 2.375"]
  expect pins(tab) == ["1.2"] and reasons(tab) == ["It needs 1.005, which stack C (2.125) holds."]
  expect tab.is_visible("Metric, 87 blocks") and tab.texts(css(".block .size")).size == 87
  expect tab.texts(css(".taken .size, .taken .tag")).join(" ")
    == "1.005 C 1.12 C 1.2 A 6.5 A 20 B 30 B"
  expect tab.texts(css(".box .struck")) == ["50"]
}

test "a printout fits the width of the paper, with no sum over another" {
  tab = open_with("2.5 5.1 7.7 10.3 12.9 41.125 9999.999999")
  tab.resize(paper_width, 1000)
  tab.set_printing(true)
  parts = tab.bounding_boxes(css(".column, .box"))
  expect parts.size == 8
  for at, part in parts {
    expect 0.0 <= part.x and part.x + part.width <= F64(paper_width)
    expect not parts[..at].any(earlier => earlier.overlaps(part))
  }

  expect not tab.overflows_horizontally(css("html"))
}

test "a printout names its unit above the sums" {
  (standard, unit) = each(("Metric, 47 blocks", "millimetres"), ("Inch, 81 blocks", "inches"))
  tab = open_tab("/")
  for button in ["Clear the sheet", "Change the box", standard, "Use this box"] {
    tab.click(button)
  }

  add(tab, "2")
  tab.set_printing(true)
  note = css("p", text: "All figures are in {unit}.")
  expect tab.bounding_box(note).y < tab.bounding_box(css(".column")).y
}

test "each sitting is printed in order with its own sums and box, whichever is shown" {
  set_time_limit(3m)
  tab = open_job(job_of(small_box(), 2, ["1 6", "2 5", "4 7"]))
  switch_to(tab, each(1..=3))
  expect tab.texts(css(titles)).size == 0 and tab.texts(css(".box")).size == 1

  tab.set_printing(true)
  expect tab.texts(css("{titles}, .total .figure, .taken :is(.size, .tag)")).join(" ")
    == "Sitting 1 of 3 1 6 1 A 2 B 4 B Sitting 2 of 3 2 5 1 D 2 C 4 D Sitting 3 of 3 4 7 4 E"
  expect tab.texts(css(".column li")).join(" ") == "1 2 4 2 1 4 4 ?"
  expect reasons(tab) == ["It needs 4, which stack E (4) holds."]
  expect tab.texts(css(".unit")).size == 3 and tab.texts(css(".block")).size == 12
  expect tab.texts(css("[role=tab], .tool, .offers, .hint, .box header button")).size == 0
}

test "a sitting that isn't shown is printed with its tally, its pins and the strikes" {
  set_time_limit(3m)
  tab = open_in_two_sittings("2.125 2.375 50")
  strike(tab, "50")
  tab.click("Pin 20 in stack C")
  switch_to(tab, 2)
  tab.set_printing(true)
  expect tab.texts(css("{titles}, .column :is(.tag, .figure), .tally, .summary, .box .struck")) == [
    "Sitting 1 of 2",
    "A", "1.005", "1.120", "2.125",
    "C", "20", "30", "50",
    "2 stacks to build.",
    "4 in stacks · 82 free · 1 struck out",
    "50",
    "Sitting 2 of 2",
    "B", "1.005", "1.370", "2.375",
    "1 stack to build.",
    "2 in stacks · 84 free · 1 struck out",
    "50",
  ]
  expect tab.texts(css(".other .block:has(svg) :is(.size, .tag)")) == ["20", "C"]
  expect tab.count(css(".block svg")) == 1
}

test "a micrometer's planned lengths are each printed once, within the width of the paper" {
  set_time_limit(3m)
  tab = open_with(large_micrometer)
  tab.click("Plan the sittings")
  tab.resize(paper_width, 1000)
  tab.set_printing(true)
  expect tab.texts(css(titles)) == ["Sitting 1 of 2", "Sitting 2 of 2"]
  expect totals(tab).sorted().join(" ") == large_micrometer
  expect not tab.overflows_horizontally(css("html"))
}

test "a lone sitting is printed with no heading" {
  tab = open_job(job_of(small_box(), 2, ["1"]))
  tab.set_printing(true)
  expect tab.texts(css(titles)).size == 0 and tab.texts(css(".column")).size == 1
}

type FakePrinter {}

FakePrinter is Printer {
  fn print(self) {}
}

test "Print asks the browser to print" with Printer = FakePrinter {} {
  tab = open_tab("/")
  expect Printer.print.calls.size == 0
  tab.click("Print")
  expect Printer.print.calls.size == 1
}
