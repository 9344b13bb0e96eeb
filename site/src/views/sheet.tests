import test_tabs { css, open_tab }
import ../block_set { Standard }
import ../helpers { job_of, large_micrometer, small_box, small_micrometer }
import ../page_helpers {
  all_sums, losses, messages, move, offers, open_job, open_with, open_with_small_box, pins, reasons,
  shown, sittings, sums, switch_to, totals,
}

with test_tabs

const plan = "Plan the sittings"

test "the sheet says that its lengths are examples only while they are" {
  note = "These are examples. Clear the sheet to start your own."
  tab = open_tab("/")
  expect tab.texts(css(".tally")) == [note]
  tab.click("Remove stack E")
  expect tab.texts(css(".tally")) == ["4 stacks to build."]
  tab.click("Undo")
  expect tab.texts(css(".tally")) == [note]
}

test "a blank sheet offers the micrometer check" {
  tab = open_tab("/")
  tab.click("Clear the sheet")
  expect tab.is_focused("Lengths in millimetres")
  tab.click("Use the ten lengths of a micrometer check")
  expect totals(tab).join(" ") == small_micrometer
}

test "with an inch box, the micrometer check is in inches" {
  set_time_limit(120s)
  tab = open_tab("/")
  for button in ["Clear the sheet", "Change the box", "Inch, 81 blocks", "Use this box"] {
    tab.click(button)
  }

  tab.click("Use the ten lengths of a micrometer check")
  expect tab.texts(css(".column .tag")).join("") == "ABCDEFGHIJ"
  expect totals(tab).join(" ") == "0.105 0.21 0.315 0.42 0.5 0.605 0.71 0.815 0.92 1"
  expect tab.is_visible("10 stacks to build.") and tab.is_visible("20 in stacks · 61 free")
}

test "a micrometer's ten lengths are planned in two sittings, in one step that's saved" {
  set_time_limit(3m)
  tab = open_with(large_micrometer)
  single = sums(tab)
  tab.click(plan)
  expect tab.is_visible("The job is planned in 2 sittings.") and shown(tab) == "Sitting 1"
  planned = all_sums(tab)
  expect planned.size == 2
  expect planned.flat_map(it => it).map(sum => sum.cut(':').0).sorted().join("") == "ABCDEFGHIJ"

  tab.click("Undo")
  expect sums(tab) == single and sittings(tab) == []
  tab.click("Redo")
  tab.reload()
  expect all_sums(tab) == planned
}

test "planning again changes nothing, and a length can then be moved out of the plan and back" {
  set_time_limit(3m)
  tab = open_with_small_box("1 2 5 6")
  expect sums(tab)[2..] == ["C waits: ? = 5", "D waits: ? = 6"]
  tab.click(plan)
  planned: List<List<Text>> = [["A: 1 = 1", "D: 2 + 4 = 6"], ["B: 2 = 2", "C: 1 + 4 = 5"]]
  expect all_sums(tab) == planned
  tab.click(plan)
  expect tab.is_visible(
    "No better plan was found, so nothing has changed. The job takes 2 sittings."
  )
  expect shown(tab) == "Sitting 2" and all_sums(tab) == planned

  move(tab, "C", "sitting 1")
  expect losses(tab) == ["In sitting 1, stack C (5) can’t be made."]
  tab.click("Leave it as it was")
  expect all_sums(tab) == planned
  move(tab, "C", "sitting 1")
  tab.click("Go ahead anyway")
  expect all_sums(tab) == [["A: 1 = 1", "D: 2 + 4 = 6", "C waits: ? = 5"], ["B: 2 = 2"]]
  switch_to(tab, 1)
  expect offers(tab)[0] == "Build it in sitting 2"
  tab.click("Build it in sitting 2")
  expect all_sums(tab) == planned
}

test "pinned stacks stay together, and a length that can't be made still waits" {
  set_time_limit(3m)
  tab = open_with_small_box("1 2 5 6 9")
  for button in ["Pin 1 in stack A", "Pin 2 in stack B", plan] { tab.click(button) }
  expect tab.is_visible("The job is planned in 3 sittings. Stack E still waits.")
  expect sittings(tab) == ["Sitting 1 A B waiting: E", "Sitting 2 C", "Sitting 3 D"]
  expect pins(tab) == ["1", "2"] and offers(tab) == ["Use 7 (−2)"]
}

test "a plan names the lengths that still wait, and one that's alone can't move to a new sitting" {
  set_time_limit(120s)
  tab = open_with("2.125 2.375 0.1 0.2")
  expect tab.texts(css(".waiting :is(.tag, strong)"))
    == ["B", "Can’t be made", "C", "Can’t be made", "D", "Can’t be made"]
  tab.click(plan)
  expect messages(tab) == ["The job is planned in 2 sittings. Stacks C and D still wait."]
  switch_to(tab, 2)
  expect sums(tab) == ["B: 1.005 + 1.370 = 2.375"]
  tab.click("Move stack B")
  expect tab.is_disabled("Move to a new sitting")
}

test "a plan can fit in a length that the search gave up on" {
  set_time_limit(3m)
  tab = open_with("45.5 5.1 46.4 41.1 35.6")
  expect tab.texts(css(".waiting :is(.tag, strong)")) == ["E", "No stack found"]
  expect reasons(tab) == [
    "One way needs 30, which stack C (46.4) holds. "
      + "The search stopped before it had tried every way to rearrange the others.",
  ]

  tab.click(plan)
  expect messages(tab) == ["The job is planned in 1 sitting."]
  expect tab.is_visible("5 stacks to build.") and tab.is_visible("20 in stacks · 67 free")
}

test "a plan shows sitting 1, whichever was shown" {
  set_time_limit(120s)
  tab = open_job(job_of(small_box(), 2, ["7", "7 7"]))
  switch_to(tab, 2)
  tab.click(plan)
  expect shown(tab) == "Sitting 1" and sums(tab) == ["A: 3 + 4 = 7"]
}

test "the page says so when fewer sittings might do" {
  set_time_limit(3m)
  tab = open_job(job_of(Standard.metric_87.contents(), 5, ["50 ".repeat(26)]))
  tab.click(plan)
  expect tab.is_visible(
    "The job is planned in 7 sittings. The search ran out, so fewer sittings might do."
  )
}
