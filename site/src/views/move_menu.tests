import test_tabs { css }
import ../helpers { job_of, small_box }
import ../page_helpers {
  losses, messages, move, open_in_two_sittings, open_job, open_with_small_box, pins, shown,
  sittings, strike, sums, switch_to,
}

with test_tabs

test "a move that would cost its pin is refused, and the pin that's already there stays" {
  set_time_limit(120s)
  tab = open_with_small_box("3 3")
  move(tab, "B", "a new sitting")
  expect tab.is_visible("Stack B was moved to sitting 2, and rearranged.")
  expect sums(tab) == ["A: 3 = 3"]
  tab.click("Pin 3 in stack A")
  switch_to(tab, 2)
  expect sums(tab) == ["B: 3 = 3"]
  tab.click("Pin 3 in stack B")

  move(tab, "B", "sitting 1")
  expect tab.texts(css("dialog :is(h2, strong)"))
    == ["Stack B wasn’t moved to sitting 1", "In sitting 1, stack B (3) loses its pin on 3."]
  tab.click("Leave it as it was")
  expect sittings(tab) == ["Sitting 1 A", "Sitting 2 B"] and pins(tab) == ["3"]

  move(tab, "B", "sitting 1")
  tab.click("Go ahead anyway")
  expect sittings(tab) == [] and sums(tab) == ["A: 3 = 3", "B: 1 + 2 = 3"] and pins(tab) == ["3"]
}

test "a move that would cost a pin and the stack lists both, and keeps the other pin" {
  set_time_limit(120s)
  tab = open_in_two_sittings("2.125 2.375")
  tab.click("Pin all of stack A")
  switch_to(tab, 2)
  tab.click("Pin all of stack B")
  move(tab, "B", "sitting 1")
  expect losses(tab) == [
    "In sitting 1, stack B (2.375) loses its pin on 1.005.",
    "In sitting 1, stack B (2.375) can’t be made.",
  ]

  tab.click("Go ahead anyway")
  expect sums(tab) == ["A: 1.005 + 1.120 = 2.125", "B waits: 1.370 + ? = 2.375"]
  expect pins(tab) == ["1.005", "1.120", "1.370"]
  expect messages(tab)[0] == "Stack B was moved to sitting 1, and has to wait."
}

test "a strike changes a stack that has moved to another sitting, and the page says so" {
  set_time_limit(120s)
  tab = open_with_small_box("4 4")
  expect sums(tab) == ["A: 4 = 4", "B: 1 + 3 = 4"]
  move(tab, "B", "a new sitting")
  switch_to(tab, 2)
  expect sums(tab) == ["B: 4 = 4"]
  switch_to(tab, 1)
  strike(tab, "4")
  expect tab.is_visible("Stack A was rearranged. Stack B was rearranged in sitting 2.")
  expect sums(tab) == ["A: 1 + 3 = 4"]
  switch_to(tab, 2)
  expect sums(tab) == ["B: 1 + 3 = 4"]
}

test "the page stays on its sitting after a move unless that has gone, and a move is one step" {
  set_time_limit(120s)
  tab = open_job(job_of(small_box(), 2, ["1", "2", "3 4"]))
  switch_to(tab, 3)
  tab.click("Move stack C")
  expect tab.texts(css("[role=menuitem]"))
    == ["Move to sitting 1", "Move to sitting 2", "Move to a new sitting"]
  tab.click("Move to sitting 1")
  expect tab.is_visible("Stack C was moved to sitting 1.") and shown(tab) == "Sitting 3"
  move(tab, "D", "sitting 1")
  expect sittings(tab) == ["Sitting 1 A C D", "Sitting 2 B"] and shown(tab) == "Sitting 1"
  tab.click("Undo")
  expect sittings(tab) == ["Sitting 1 A C", "Sitting 2 B", "Sitting 3 D"]
}

test "a length is moved by the keyboard, and the focus stays on the sheet" {
  set_time_limit(120s)
  tab = open_with_small_box("1 2")
  tab.press_in("Move stack B", "enter")
  tab.press("enter")
  expect sittings(tab) == ["Sitting 1 A", "Sitting 2 B"]
  expect tab.count(css(".paper:focus-within")) == 1
}
