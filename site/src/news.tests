import test_tabs { css, wait }
import ./helpers { job_of, small_box }
import ./page_helpers { add, messages, move, open_job, open_with, strike }

test "the stacks that moved are named, and their new blocks are marked" with test_tabs {
  tab = open_with("7.7 50 60")
  expect tab.count(css(".toast, .moved")) == 0
  tab.click("Pin 1.2 in stack A")
  strike(tab, "6.5")
  expect tab.is_visible("Stack A was rearranged.")
  expect tab.texts(css(".moved .figure")) == ["1.0", "5.5"]
  tab.click("Remove stack C")
  expect tab.count(css(".moved")) == 0
}

test "waiting lengths are announced and counted" with test_tabs {
  tab = open_with("2.125 2.375 2.255")
  expect tab.is_visible("Stacks B and C have to wait.")
  expect tab.is_visible("1 stack to build, and 2 lengths waiting.")
  tab.click("Remove stack A")
  expect tab.is_visible("Stack B can now be made.")
  tab.click("Remove stack C")
  add(tab, "9")
  expect tab.is_visible("2 stacks to build.")
}

test "nothing is said when a refused move's offer puts the length back" with test_tabs {
  tab = open_job(job_of(small_box(), 2, ["1 7", "4"]))
  move(tab, "B", "sitting 2")
  tab.click("Build it in sitting 1")
  expect messages(tab) == [] and tab.is_disabled("Undo")
}
