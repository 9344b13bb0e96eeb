import test_tabs { css }
import ../helpers { small_micrometer }
import ../page_helpers { losses, offers, open_with, pins, reasons, sums }

with test_tabs

const limit = "Blocks per stack"

test "a lower limit rearranges the stacks" {
  tab = open_with("7.7 20.2")
  expect sums(tab) == ["A: 1.2 + 6.5 = 7.7", "B: 1.3 + 1.4 + 8.0 + 9.5 = 20.2"]
  tab.type(limit, "Up to 3")
  expect sums(tab) == ["A: 1.3 + 1.4 + 5.0 = 7.7", "B: 1.2 + 9.0 + 10.0 = 20.2"]
}

test "a limit that would cost a stack is refused, and nothing changes" {
  tab = open_with("7.7 50")
  before = sums(tab)
  tab.type(limit, "Up to 1")
  expect tab.is_visible("The limit wasn’t lowered to 1")
  expect losses(tab) == ["Stack A (7.7) can’t be made."]
  expect reasons(tab) == ["It takes 2 blocks, and the limit is 1."]
  expect offers(tab) == ["Use 7.5 (−0.2)", "Use 8 (+0.3)"]
  if each(true, false) { tab.click("Leave it as it was") } else { tab.press("escape") }
  expect sums(tab) == before and tab.value(limit) == "5" and tab.count(css("dialog")) == 0
}

test "a refused choice can be made along with an offer" {
  tab = open_with("7.7 50")
  tab.type(limit, "Up to 1")
  tab.click("Use 8 (+0.3)")
  expect sums(tab) == ["A: 8 = 8", "B: 50 = 50"] and tab.value(limit) == "1"
}

test "an offer says so when it gives up the stack's pins" {
  tab = open_with("7.7")
  tab.click("Pin all of stack A")
  tab.type(limit, "Up to 1")
  tab.click("Unpin and use 8 (+0.3)")
  expect sums(tab) == ["A: 8 = 8"] and pins(tab).is_empty()
}

test "going ahead anyway leaves the length waiting until there's room" {
  tab = open_with("7.7 50")
  tab.type(limit, "Up to 1")
  tab.click("Go ahead anyway")
  expect sums(tab) == ["A waits: ? = 7.7", "B: 50 = 50"]
  tab.type(limit, "Up to 2")
  expect sums(tab) == ["A: 1.2 + 6.5 = 7.7", "B: 50 = 50"]
}

test "several losses are all listed, and going ahead costs just those" {
  tab = open_with("7.7 50 60 2")
  tab.click("Pin all of stack A")
  tab.click("Pin 50 in stack B")
  tab.click("Pin 2 in stack D")
  tab.click("Change the box")
  tab.type("Sizes", "2 20 30")
  tab.click("Use this box")
  expect losses(tab) == [
    "Stack A (7.7) loses its pin on 1.2 and 6.5.",
    "Stack A (7.7) can’t be made.",
    "Stack B (50) loses its pin on 50.",
    "Stack C (60) can’t be made.",
  ]
  tab.click("Go ahead anyway")
  expect sums(tab) == ["A waits: ? = 7.7", "B: 20 + 30 = 50", "C waits: ? = 60", "D: 2 = 2"]
  expect pins(tab) == ["2"]
}

test "a refusal with many losses opens at its title" {
  tab = open_with(small_micrometer)
  tab.resize(1280, 720)
  tab.type(limit, "Up to 1")
  expect tab.bounding_box(css("dialog h2")).y >= 0.0
  expect tab.has_text(css("dialog"), "If you go ahead, all 9 of these happen:")
}

test "in any window, a refusal opens with its title, first loss and both answers in sight" {
  set_time_limit(3m)
  tab = open_with(each("7.7", small_micrometer))
  (width, height) = each((1280, 720), (360, 640), (740, 360))
  tab.resize(width, height)
  tab.type(limit, "Up to 1")
  parts = tab.bounding_boxes(css("dialog :is(h2, li:first-child strong, footer button)"))
  expect parts.size == 4
  for at, part in parts {
    expect 0.0 <= part.y and part.y + part.height <= F64(height)
    expect not parts[..at].any(earlier => earlier.overlaps(part))
  }

  expect tab.is_focused("Leave it as it was")
}
