import test_tabs { BrowserTab, css }
import ../helpers { job_of, small_box }
import ../page_helpers {
  add, losses, move, offers, open_job, open_with, press_block, reasons, shown, sittings, strike,
  sums, switch_to, use_sizes,
}

with test_tabs

test "a waiting length names the stack that holds its block, and offers nearby lengths" {
  tab = open_with("50 2.125 2.375")
  expect reasons(tab) == ["It needs 1.005, which stack B (2.125) holds."]
  expect sums(tab)[2] == "C waits: ? = 2.375"
  expect offers(tab) == ["Build it in a new sitting", "Use 2.374 (−0.001)", "Use 2.376 (+0.001)"]
  tab.click("Use 2.376 (+0.001)")
  expect sums(tab) == ["A: 50 = 50", "B: 1.005 + 1.120 = 2.125", "C: 1.006 + 1.370 = 2.376"]
  expect reasons(tab).is_empty()
}

test "a length that's asked for twice is told of all the blocks that its twin holds" {
  expect reasons(open_with("2.125 2.125"))
    == ["It needs 1.005 and 1.12, which stack A (2.125) holds."]
}

fn open_with_box(sizes: Str, limit: Int) -> BrowserTab {
  tab = open_with("")
  use_sizes(tab, sizes)
  tab.type("Blocks per stack", "Up to {limit}")
  tab
}

test "a held block isn't said to be needed when another would do" {
  set_time_limit(120s)
  tab = open_with_box("1 2 3 4", 2)
  add(tab, "1 2 5")
  expect reasons(tab) == ["One way needs 2, which stack B (2) holds."]
  expect offers(tab) == ["Build it in a new sitting", "Use 4 (−1)", "Use 7 (+2)"]
  tab.click("Remove stack A")
  expect sums(tab) == ["B: 2 = 2", "C: 1 + 4 = 5"]
}

test "a struck block isn't said to be needed when another would do" {
  set_time_limit(120s)
  tab = open_with_box("1 2 3 4", 2)
  for block in ["1", "2"] { strike(tab, block) }
  add(tab, "5")
  expect reasons(tab) == ["One way needs 2, which is struck out."]
}

test "a needed block comes before those of one way, in a refusal as on the sheet" {
  set_time_limit(120s)
  reason = "It needs 20, which stack C (20) holds. One way also needs 2, which stack B (2) holds."
  tab = open_with_box("1 2 3 4 20", 3)
  add(tab, "1 2 20 25")
  expect sums(tab)[3] == "D waits: ? = 25" and reasons(tab) == [reason]

  tab.click("Use 7 (−18)")
  tab.click("Change the length of stack D (7)")
  tab.type("Length of stack D", "25")
  tab.click("Change")
  expect tab.texts(css("dialog .reasons")) == [reason]
}

test "a waiting length is built when the stack in its way is removed" {
  tab = open_with("2.125 2.375")
  tab.click("Remove stack A")
  expect sums(tab) == ["B: 1.005 + 1.370 = 2.375"]
}

test "a length that takes too many blocks can have the limit raised" {
  tab = open_with("450")
  expect reasons(tab) == ["It takes 6 blocks, and the limit is 5."]
  expect offers(tab) == ["Use 400 (−50)", "Allow 6 blocks"]
  tab.click("Allow 6 blocks")
  expect sums(tab) == ["A: 50 + 60 + 70 + 80 + 90 + 100 = 450"]
}

test "a pin that would take a stack over the limit is offered other lengths, and then the limit" {
  set_time_limit(120s)
  tab = open_with("100")
  tab.type("Blocks per stack", "Up to 2")
  press_block(tab, "1.5")
  tab.click("Pin in stack A (100)")
  expect tab.is_visible("1.5 wasn’t pinned in stack A")
  expect reasons(tab) == ["With its pins it takes 3 blocks, and the limit is 2."]
  expect offers(tab) == ["Use 101.5 (+1.5)", "Use 91.5 (−8.5)", "Allow 3 blocks"]
}

test "a length that the box can't make isn't rounded" {
  tab = open_with("0.2 10.0004 900")
  expect sums(tab) == ["A waits: ? = 0.2", "B waits: ? = 10.0004", "C waits: ? = 900"]
  expect reasons(tab) == [
    "It’s shorter than any block in the box.",
    "No stack from this box adds up to it, even with 10 blocks.",
    "It’s longer than all the blocks together.",
  ]
  expect offers(tab)
    == ["Use 0.5 (+0.3)", "Use 10 (−0.0004)", "Use 10.001 (+0.0006)", "Use 400 (−500)"]
}

test "a length is built in a new sitting, and a strike then reaches both" {
  set_time_limit(120s)
  tab = open_with("2.125 2.375")
  expect offers(tab)[0] == "Build it in a new sitting"
  tab.click("Build it in a new sitting")
  expect shown(tab) == "Sitting 1" and sums(tab) == ["A: 1.005 + 1.120 = 2.125"]
  expect tab.is_visible("Stack B was moved to sitting 2, and built.")

  strike(tab, "1.005")
  expect losses(tab) == [
    "In sitting 1, stack A (2.125) can’t be made.",
    "In sitting 2, stack B (2.375) can’t be made.",
  ]
  tab.click("Leave it as it was")
  switch_to(tab, 2)
  expect sums(tab) == ["B: 1.005 + 1.370 = 2.375"] and tab.count(css(".box .struck")) == 0

  strike(tab, "1.005")
  tab.click("Go ahead anyway")
  expect sittings(tab) == ["Sitting 1 waiting: A", "Sitting 2 waiting: B"]
  expect offers(tab) == ["Use 2.374 (−0.001)", "Use 2.376 (+0.001)", "Put back 1.005"]
  switch_to(tab, 1)
  expect offers(tab) == ["Use 2.124 (−0.001)", "Use 2.126 (+0.001)", "Put back 1.005"]

  tab.click(each("Put back 1.005", "Put back all struck blocks"))
  expect sittings(tab) == ["Sitting 1 A", "Sitting 2 B"]
  expect tab.is_visible("Stack A can now be made. Stack B was built in sitting 2.")
}

test "a refusal offers another sitting for a stack that would be lost, in one step" {
  set_time_limit(120s)
  tab = open_with("2.125 2.375")
  press_block(tab, "1.005")
  tab.click("Pin in stack B (2.375)")
  tab.click(css("dialog button", text: "Build it in a new sitting"))
  expect sittings(tab) == ["Sitting 1 B", "Sitting 2 A"]
  expect tab.is_visible("Block 1.005, pinned in stack B")
  tab.click("Undo")
  expect sums(tab) == ["A: 1.005 + 1.120 = 2.125", "B waits: ? = 2.375"]
}

test "a refused move's offer names a sitting by the number that it has now" {
  set_time_limit(120s)
  tab = open_job(job_of(small_box(), 2, ["7", "4", "1"]))
  move(tab, "A", "sitting 2")
  expect offers(tab)[0] == "Build it in sitting 3"
  tab.click("Build it in sitting 3")
  expect sittings(tab) == ["Sitting 1 B", "Sitting 2 C A"]
    and sums(tab) == ["C: 1 = 1", "A: 3 + 4 = 7"]
}
