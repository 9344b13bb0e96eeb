import random
import test_tabs { BrowserTab, css }
import ./helpers { fewest_by_trial, force, job_of, mms, one_beside_three, sketch, small_box }
import ./page_helpers {
  add, all_sums, holders, losses, messages, move, offers, open_in_two_sittings, open_job, open_with,
  pins, press_block, press_repeat, reasons, shown, sittings, sums, switch_to,
}
import ./request { Outcome, choose, insist }

fn repeat(edit job: Job, letter: Letter) -> Outcome { choose(edit job, :repeat(letter)) }

test "the repeats take the first free letters, in the order of the sittings" {
  var job = job_of(small_box(), 2, ["1 9", "7", "9 2", "9"])
  for letter in [Letter(1), Letter(3)] { _ = choose(edit job, :choice(:remove(letter), 0)) }
  expect not repeat(edit job, 2).is_refused()
  expect sketch(job)
    == ["A = 1, B = 3* + 4*", "C = 3* + 4*", "E = 2, D = 3* + 4*", "F waits, G = 3* + 4*"]
}

test "a sitting that has the stack takes no letter, and keeps it in its place" {
  var job = job_of(small_box(), 2, ["1", "7 2", "7", "2"])
  force(edit job, :pin(1, mms("4")))
  expect not repeat(edit job, 3).is_refused()
  expect sketch(job)
    == ["A = 1, F = 3* + 4*", "B = 3* + 4*, C = 2", "D = 3* + 4*", "E = 2, G = 3* + 4*"]
}

test "there's nothing to repeat if she has pinned it everywhere, in whatever order" {
  var job = job_of(small_box(), 2, ["7", "7"])
  force(edit job, :pin(0, mms("4 3")))
  force(edit job, :pin(1, mms(each("3 4", "4 3"))))
  before = copy job
  expect not repeat(edit job, 0).is_refused() and job == before
}

test "a stack gives up its block for a repeat, if it can do without it" {
  var job = job_of(small_box(), 2, ["3", "5"])
  expect sketch(job)[1] == "B = 2 + 3" and not repeat(edit job, 0).is_refused()
  expect sketch(job) == ["A = 3*", "B = 1 + 4, C = 3*"]
}

test "a repeat that would cost a stack or a pin in one sitting is made in none, or in all" {
  var job = job_of(small_box(), 2, ["4", "1", "7", "9"])
  force(edit job, :pin(3, mms("2 4")))
  before = copy job
  refusal = repeat(edit job, 0)
  expect job == before and refusal.costs().map(cost => cost.sitting) == [2, 3]
  _ = insist(edit job, refusal)
  expect sketch(job) == ["A = 4*", "B = 1, E = 4*", "C waits, F = 4*", "D waits with 2*, G = 4*"]
}

test "a repeat is refused only if a pin is in its way, or no arrangement has room for it" {
  var rng = random.new(3), refused = 0, rearranged = 0, spared = 0
  for _ in 0..300 {
    var job = one_beside_three(edit rng, pin_one_in: 5)
    (blocks, there) = (job.sittings[0].stacks[0].blocks, job.sittings[1])
    left = there.box.blocks().filter(block => not blocks.has(block))
    standing = there.stacks.filter(stack => stack.is_built())
    has_it = standing.any(stack => stack.blocks == blocks)
    is_possible = has_it or fewest_by_trial(standing, left, there.limit) is not none
    expect repeat(edit job, 0).is_refused() == not is_possible
    if not is_possible { refused += 1 }
    if has_it {
      spared += 1
    } else if job.sittings[1].stacks[..3] != there.stacks {
      rearranged += 1
    }
  }

  expect 60 < refused < 240 and rearranged > 30 and spared > 10
}

fn open_with_c_repeated() -> BrowserTab {
  tab = open_in_two_sittings("2.125 2.375 25")
  press_repeat(tab, "C")
  tab
}

// Sitting 2 is shown, and has B and D.
fn open_in_three_sittings() -> BrowserTab {
  tab = open_in_two_sittings("2.125 2.375 2.495 40")
  tab.click("Build it in a new sitting")
  move(tab, "D", "sitting 2")
  switch_to(tab, 2)
  tab
}

test "a repeat has the same blocks, pinned in both, and the page stays and names it"
    with test_tabs {
  set_time_limit(120s)
  tab = open_with_c_repeated()
  expect shown(tab) == "Sitting 1"
  expect messages(tab)[0] == "Stack C was repeated as D in sitting 2."
  expect sums(tab) == ["A: 1.005 + 1.120 = 2.125", "C: 5 + 20 = 25"] and pins(tab) == ["5", "20"]
  switch_to(tab, 2)
  expect sums(tab) == ["B: 1.005 + 1.370 = 2.375", "D: 5 + 20 = 25"] and pins(tab) == ["5", "20"]
  expect holders(tab) == "1.005 B 1.37 B 5 D 20 D"
}

test "a repeat is one step, and is saved and printed" with test_tabs {
  set_time_limit(3m)
  tab = open_with_c_repeated()
  tab.click("Undo")
  expect sittings(tab) == ["Sitting 1 A C", "Sitting 2 B"] and pins(tab) == []
  tab.click("Redo")
  tab.reload()
  expect sittings(tab) == ["Sitting 1 A C", "Sitting 2 B D"] and pins(tab) == ["5", "20"]
  switch_to(tab, 2)
  expect pins(tab) == ["5", "20"] and tab.texts(css(".repeat")).size == 2
  tab.set_printing(true)
  expect tab.texts(css(".sitting > h2, .total .figure, .repeat"))
    == ["Sitting 1 of 2", "2.125", "25", "Sitting 2 of 2", "2.375", "25"]
}

test "afterwards they're ordinary lengths, and a later sitting gets no repeat" with test_tabs {
  set_time_limit(120s)
  tab = open_with_c_repeated()
  tab.click("Change the length of stack C (25)")
  tab.type("Length of stack C", "26")
  tab.click("Change")
  expect all_sums(tab).map(it => it[1]) == ["C: 1 + 5 + 20 = 26", "D: 5 + 20 = 25"]
  switch_to(tab, 1)
  for button in ["Pin 5 in stack C", "Remove stack C"] { tab.click(button) }
  switch_to(tab, 2)
  expect sums(tab)[1] == "D: 5 + 20 = 25" and pins(tab) == ["5", "20"]
  move(tab, "B", "a new sitting")
  expect sittings(tab) == ["Sitting 1 A", "Sitting 2 D", "Sitting 3 B"]
}

test "a stack is repeated in the sittings before and after its own" with test_tabs {
  set_time_limit(120s)
  tab = open_in_three_sittings()
  press_repeat(tab, "D")
  expect shown(tab) == "Sitting 2"
  expect messages(tab)[0] == "Stack D was repeated as E in sitting 1 and F in sitting 3."
  for at, letter in ["E", "D", "F"] {
    switch_to(tab, at + 1)
    expect sums(tab)[1..] == ["{letter}: 40 = 40"] and pins(tab) == ["40"]
  }
}

test "with a letter too few nothing changes, and just enough will do" with test_tabs {
  set_time_limit(3m)
  tab = open_in_three_sittings()
  add(tab, "0.1 ".repeat(21))
  saved = tab.stored(:unsent, "bench")
  press_repeat(tab, "D")
  expect messages(tab)[0]
    == "Stack D wasn’t repeated. The sheet holds 26 lengths, and has no room for 2 more."
  expect tab.stored(:unsent, "bench") == saved and pins(tab) == []
  tab.click("Remove stack G")
  press_repeat(tab, "D")
  expect messages(tab)[0] == "Stack D was repeated as G in sitting 1 and Z in sitting 3."
}

test "a repeat has the blocks that she saw, though fewer would do" with test_tabs {
  set_time_limit(120s)
  tab = open_in_two_sittings("2.125 2.375 10")
  press_block(tab, "4")
  tab.click("Pin in stack C (10)")
  press_repeat(tab, "C")
  expect all_sums(tab).map(it => it[1]) == ["C: 4 + 6 = 10", "D: 4 + 6 = 10"]
}

test "only a built stack can be repeated, and only with several sittings" with test_tabs {
  set_time_limit(120s)
  tab = open_with("2.125 2.375 0.1")
  expect tab.count(css(".repeat")) == 0
  tab.click("Build it in a new sitting")
  expect tab.texts(css(".repeat")) == ["Repeat in every sitting"]
  expect tab.is_visible("Repeat in every sitting: stack A")
}

test "a stack is repeated by the keyboard, which keeps its focus" with test_tabs {
  tab = open_job(job_of(small_box(), 2, ["3", "5"]))
  tab.focus("Change the length of stack A (3)")
  for key in ["tab", "enter"] { tab.press(key) }
  expect messages(tab)
    == ["Stack A was repeated as C in sitting 2. Stack B was rearranged in sitting 2."]
  expect tab.is_focused("Repeat in every sitting: stack A")
}

test "a stack is repeated by a tap on a phone" with test_tabs {
  set_time_limit(120s)
  tab = open_job(job_of(small_box(), 2, ["1 2 3", "4"]))
  tab.resize(320, 640)
  tab.tap("Repeat in every sitting: stack C")
  expect sittings(tab) == ["Sitting 1 A B C", "Sitting 2 D E"]
  expect not tab.overflows_horizontally(css("html"))
}

test "a repeat that would cost a stack is refused, and she can go ahead with it" with test_tabs {
  set_time_limit(3m)
  tab = open_in_two_sittings("2.125 2.375")
  press_repeat(tab, "A")
  expect tab.texts(css("dialog :is(h2, h2 + p, strong)")) == [
    "Stack A wasn’t repeated",
    "It would be repeated as C in sitting 2.",
    "In sitting 2, stack B (2.375) can’t be made.",
  ]
  expect reasons(tab) == ["It needs 1.005, which stack C (2.125) has pinned."]
  expect offers(tab) == ["Use 2.374 (−0.001)", "Use 2.376 (+0.001)"]
  tab.click("Leave it as it was")
  expect sittings(tab) == ["Sitting 1 A", "Sitting 2 B"] and pins(tab) == []

  press_repeat(tab, "A")
  tab.click("Go ahead anyway")
  expect messages(tab)[0]
    == "Stack A was repeated as C in sitting 2. Stack B has to wait in sitting 2."
  switch_to(tab, 2)
  expect sums(tab) == ["B waits: ? = 2.375", "C: 1.005 + 1.120 = 2.125"]
  expect offers(tab)[0] == "Build it in a new sitting"
}

test "a repeat that would cost a pin and its stack lists both, and leaves the other pin"
    with test_tabs {
  set_time_limit(120s)
  tab = open_in_two_sittings("2.125 2.375")
  switch_to(tab, 2)
  tab.click("Pin all of stack B")
  switch_to(tab, 1)
  press_repeat(tab, "A")
  expect losses(tab) == [
    "In sitting 2, stack B (2.375) loses its pin on 1.005.",
    "In sitting 2, stack B (2.375) can’t be made.",
  ]

  tab.click("Go ahead anyway")
  switch_to(tab, 2)
  expect sums(tab) == ["B waits: 1.370 + ? = 2.375", "C: 1.005 + 1.120 = 2.125"]
  expect pins(tab) == ["1.370", "1.005", "1.120"]
}

test "a refused repeat can offer a sitting that has it, in the same step" with test_tabs {
  set_time_limit(120s)
  tab = open_job(job_of(small_box(), 2, ["4", "5 2"]))
  press_repeat(tab, "A")
  tab.click("Build it in sitting 1")
  expect messages(tab)
    == ["Stack A was repeated as D in sitting 2. Stack B was moved to sitting 1, and rearranged."]
  expect all_sums(tab) == [["A: 4 = 4", "B: 2 + 3 = 5"], ["C: 2 = 2", "D: 4 = 4"]]
  tab.click("Undo")
  expect sittings(tab) == ["Sitting 1 A", "Sitting 2 B C"] and tab.is_disabled("Undo")
}

test "a repeat asks before it takes another stack's pins, and names those that it finds in place"
    with test_tabs {
  set_time_limit(120s)
  var job = job_of(small_box(), 2, ["4", "4", "5"])
  force(edit job, :pin(2, mms("4")))
  tab = open_job(job)
  press_repeat(tab, "A")
  expect tab.texts(css("dialog :is(h2 + p, strong)")) == [
    "It would be repeated as D in sitting 3. It’s already built as B in sitting 2.",
    "In sitting 3, stack C (5) loses its pin on 4.",
  ]
  tab.click("Leave it as it was")
  expect messages(tab) == [] and pins(tab) == []
}

// Sitting 2 has the repeat D, and sitting 3 came later.
fn open_with_a_later_sitting() -> BrowserTab {
  tab = open_with_c_repeated()
  add(tab, "2.495")
  tab.click("Plan the sittings")
  tab
}

test "a later sitting gains a repeat, and one that has it gains nothing" with test_tabs {
  set_time_limit(3m)
  tab = open_with_a_later_sitting()
  press_repeat(tab, "C")
  expect losses(tab) == []
  expect messages(tab)[0]
    == "Stack C was repeated as F in sitting 3. It’s already built as D in sitting 2."
  expect all_sums(tab)[1..] == [
    ["B: 1.005 + 1.370 = 2.375", "D: 5 + 20 = 25"],
    ["E: 1.005 + 1.490 = 2.495", "F: 5 + 20 = 25"],
  ]
  expect pins(tab) == ["5", "20"]

  switch_to(tab, 1)
  saved = tab.stored(:unsent, "bench")
  press_repeat(tab, "C")
  expect messages(tab)[0] == "Every sitting already has stack C, so nothing has changed."
  expect tab.stored(:unsent, "bench") == saved
  tab.click("Undo")
  switch_to(tab, 2)
  expect sittings(tab) == ["Sitting 1 A C", "Sitting 2 B D", "Sitting 3 E"]
  expect pins(tab) == ["5", "20"]
}

test "only the sittings that lack the stack need letters" with test_tabs {
  set_time_limit(3m)
  tab = open_with_a_later_sitting()
  add(tab, "0.1 ".repeat(20))
  press_repeat(tab, "C")
  switch_to(tab, 3)
  expect sums(tab) == ["E: 1.005 + 1.490 = 2.495", "Z: 5 + 20 = 25"]
}

test "a stack in the same blocks is pinned, and one in other blocks is left" with test_tabs {
  set_time_limit(3m)
  tab = open_in_two_sittings("2.125 2.375 25")
  switch_to(tab, 2)
  add(tab, "25")
  switch_to(tab, 1)
  press_repeat(tab, "C")
  expect sittings(tab) == ["Sitting 1 A C", "Sitting 2 B D"] and pins(tab) == ["5", "20"]
  expect messages(tab)[0]
    == "Stack C is now pinned in every sitting. It’s already built as D in sitting 2."
  switch_to(tab, 2)
  expect sums(tab)[1] == "D: 5 + 20 = 25" and pins(tab) == ["5", "20"]
  tab.click("Undo")
  expect pins(tab) == []

  press_block(tab, "7")
  tab.click("Pin in stack D (25)")
  switch_to(tab, 1)
  expect pins(tab) == []
  press_repeat(tab, "C")
  switch_to(tab, 2)
  expect sums(tab)[1..] == ["D: 7 + 8 + 10 = 25", "E: 5 + 20 = 25"]
  expect pins(tab) == ["7", "5", "20"]
}
