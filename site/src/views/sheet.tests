import test_tabs { css }
import ../block_set { Standard }
import ../helpers { job_of, small_box }
import ../page_helpers {
  all_sums, move, offers, open_job, open_with, open_with_small_box, pins, shown, sittings, sums,
  switch_to,
}

with test_tabs

const plan = "Plan the sittings"

test "a micrometer's ten lengths are planned in two sittings, in one step that's saved" {
  set_time_limit(3m)
  tab = open_with("27.5 30.1 32.7 35.3 37.9 40 42.6 45.2 47.8 50")
  single = sums(tab)
  tab.click(plan)
  expect tab.is_visible("The job is planned in 2 sittings.") and shown(tab) == "Sitting 1"
  planned = all_sums(tab)
  expect planned.size == 2
  expect planned.flat_map(it => it).map(sum => sum.cut(':').0).sorted().join("") == "ABCDEFGHIJ"

  tab.click("Undo")
  expect sums(tab) == single and sittings(tab) == []
  tab.click("Redo")
  tab.reload()
  expect all_sums(tab) == planned
}

test "planning again changes nothing, and a length can then be moved out of the plan and back" {
  set_time_limit(3m)
  tab = open_with_small_box("1 2 5 6")
  expect sums(tab)[2..] == ["C waits: ? = 5", "D waits: ? = 6"]
  tab.click(plan)
  planned: List<List<Text>> = [["A: 1 = 1", "D: 2 + 4 = 6"], ["B: 2 = 2", "C: 1 + 4 = 5"]]
  expect all_sums(tab) == planned
  tab.click(plan)
  expect tab.is_visible(
    "No better plan was found, so nothing has changed. The job takes 2 sittings."
  )
  expect shown(tab) == "Sitting 2" and all_sums(tab) == planned

  move(tab, "C", "sitting 1")
  expect tab.texts(css("dialog strong")) == ["In sitting 1, stack C (5) can’t be made."]
  tab.click("Leave it as it was")
  expect all_sums(tab) == planned
  move(tab, "C", "sitting 1")
  tab.click("Go ahead anyway")
  expect all_sums(tab) == [["A: 1 = 1", "D: 2 + 4 = 6", "C waits: ? = 5"], ["B: 2 = 2"]]
  switch_to(tab, 1)
  expect offers(tab)[0] == "Build it in sitting 2"
  tab.click("Build it in sitting 2")
  expect all_sums(tab) == planned
}

test "pinned stacks stay together, and a length that can't be made still waits" {
  set_time_limit(3m)
  tab = open_with_small_box("1 2 5 6 9")
  for button in ["Pin 1 in stack A", "Pin 2 in stack B", plan] { tab.click(button) }
  expect tab.is_visible("The job is planned in 3 sittings. Stack E still waits.")
  expect sittings(tab) == ["Sitting 1 A B waiting: E", "Sitting 2 C", "Sitting 3 D"]
  expect pins(tab) == ["1", "2"] and offers(tab) == ["Use 7 (−2)"]
}

test "a plan shows sitting 1, whichever was shown" {
  set_time_limit(120s)
  tab = open_job(job_of(small_box(), 2, ["7", "7 7"]))
  switch_to(tab, 2)
  tab.click(plan)
  expect shown(tab) == "Sitting 1" and sums(tab) == ["A: 3 + 4 = 7"]
}

test "the page says so when fewer sittings might do" {
  set_time_limit(3m)
  tab = open_job(job_of(Standard.metric_87.contents(), 5, ["50 ".repeat(26)]))
  tab.click(plan)
  expect tab.is_visible(
    "The job is planned in 7 sittings. The search ran out, so fewer sittings might do."
  )
}
