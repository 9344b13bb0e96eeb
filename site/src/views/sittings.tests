import test_tabs { css, open_tab, role }
import ../helpers { job_of, small_box }
import ../page_helpers { add, holders, losses, open_job, shown, sittings, strike, sums, switch_to }

with test_tabs

test "each sitting's tab has its letters, and the sums and the box are the shown one's" {
  set_time_limit(120s)
  tab = open_job(job_of(small_box(), 2, ["1 9 2", "5", "8"]))
  expect sittings(tab) == ["Sitting 1 A C waiting: B", "Sitting 2 D", "Sitting 3 waiting: E"]
  expect sums(tab) == ["A: 1 = 1", "B waits: ? = 9", "C: 2 = 2"] and holders(tab) == "1 A 2 C"
  switch_to(tab, 2)
  expect sums(tab) == ["D: 2 + 3 = 5"] and holders(tab) == "2 D 3 D" and tab.is_disabled("Undo")
  add(tab, "4")
  expect sums(tab) == ["D: 2 + 3 = 5", "F: 4 = 4"]
  tab.press_in(css("[role=tab][aria-selected=true]"), "right")
  expect shown(tab) == "Sitting 3"
  tab.click("Clear the sheet")
  expect sittings(tab) == [] and sums(tab) == []
}

test "the sittings share the 26 letters" {
  set_time_limit(120s)
  tab = open_job(job_of(small_box(), 2, ["1", "9 ".repeat(24)]))
  add(tab, "2 3")
  expect tab.is_visible("The sheet holds 26 lengths, so there’s room for only 1 more.")
}

test "the page stays on its sitting as an earlier one goes and comes back" {
  set_time_limit(120s)
  tab = open_job(job_of(small_box(), 2, ["1", "2", "3"]))
  tab.click("Remove stack A")
  expect sittings(tab) == ["Sitting 1 B", "Sitting 2 C"] and sums(tab) == ["B: 2 = 2"]
  switch_to(tab, 2)
  tab.click("Undo")
  expect shown(tab) == "Sitting 3" and sums(tab) == ["C: 3 = 3"]
  open_tab("/").click("Remove stack A")
  expect shown(tab) == "Sitting 2" and sums(tab) == ["C: 3 = 3"]
  tab.click("Remove stack C")
  expect sittings(tab) == [] and sums(tab) == ["B: 2 = 2"]
}

test "a reload shows sitting 1" {
  tab = open_job(job_of(small_box(), 2, ["1", "2"]))
  switch_to(tab, 2)
  tab.reload()
  expect shown(tab) == "Sitting 1"
}

test "a change in a sitting that isn't shown is announced, and is marked there" {
  set_time_limit(120s)
  tab = open_job(job_of(small_box(), 2, ["4", "4", "2"]))
  strike(tab, "4")
  expect tab.is_visible("Stack A was rearranged. Stack B was rearranged in sitting 2.")
  switch_to(tab, 2)
  expect tab.texts(css(".moved .figure")) == ["1", "3"]
}

test "a refusal names the sitting of each loss, and its offers work there" {
  set_time_limit(120s)
  tab = open_job(job_of(small_box(), 2, ["7", "1", "6"]))
  tab.click("Pin 4 in stack A")
  strike(tab, "4")
  expect losses(tab) == [
    "In sitting 1, stack A (7) loses its pin on 4.",
    "In sitting 1, stack A (7) can’t be made.",
    "In sitting 3, stack C (6) can’t be made.",
  ]
  tab.click("Use 5 (−1)")
  expect sittings(tab) == ["Sitting 1 waiting: A", "Sitting 2 B", "Sitting 3 C"]
  expect tab.is_visible("Stack A has to wait. Stack C was rearranged in sitting 3.")
}

test "many sittings, and one with many letters, fit a phone" {
  set_time_limit(120s)
  tab = open_job(job_of(small_box(), 2, ["9 ".repeat(18), "1", "2", "3", "4", "5", "6", "7", "8"]))
  tab.resize(320, 640)
  expect not tab.overflows_horizontally(css("html"))
  tags = tab.bounding_boxes(css("[role=tab] .tag"))
  expect tags.size == 26 and tags.all(tag => tag.x >= 0.0 and tag.x + tag.width <= 320.0)
}
