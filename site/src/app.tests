import test_tabs { BrowserTab, css, open_tab, role }
import ./helpers { box_of, job_of, small_micrometer }
import ./page_helpers {
  add, all_sums, move, open_job, open_with, pins, press_repeat, reasons, strike, sums, tamper,
  totals, use_sizes,
}

with test_tabs

test "the first visit shows worked examples" {
  expect sums(open_tab("/")) == [
    "A: 1.2 + 6.5 = 7.7",
    "B: 5 + 20 = 25",
    "C: 1.007 + 1.008 + 1.110 + 8.000 + 30.000 = 41.125",
    "D: 1.005 + 1.120 = 2.125",
    "E waits: ? = 2.375",
  ]
}

test "lengths are added together, and a stack keeps its letter when another goes" {
  tab = open_with("7.7, 50 1.005mm")
  expect sums(tab) == ["A: 1.2 + 6.5 = 7.7", "B: 50 = 50", "C: 1.005 = 1.005"]
  expect tab.value("Lengths in millimetres") == ""
  tab.click("Remove stack B")
  expect sums(tab) == ["A: 1.2 + 6.5 = 7.7", "C: 1.005 = 1.005"]
}

test "a list with a mistake adds nothing, and stays to be corrected" {
  tab = open_with("7.7 1O.3")
  expect tab.texts(role(:alert)) == ["“1O.3” isn’t a length. Write a plain number, such as 12.9."]
  expect sums(tab).is_empty() and tab.value("Lengths in millimetres") == "7.7 1O.3"
  add(tab, " ")
  expect tab.texts(role(:alert)) == ["Type a length, or several with spaces between them."]
  add(tab, "7.7 10.3")
  expect sums(tab).size == 2 and tab.count(role(:alert)) == 0
}

test "the sheet takes a length for each letter, and no more" {
  set_time_limit(120s)
  tab = open_with("0.1 ".repeat(25))
  add(tab, "1 2")
  expect tab.is_visible("The sheet holds 26 lengths, so there’s room for only 1 more.")
  add(tab, "1")
  expect tab.texts(css(".column:last-of-type :is(.tag, .figure)")) == ["Z", "1", "1"]
  add(tab, "2")
  expect tab.is_visible("The sheet is full, with 26 lengths. Remove one first.")
}

test "a blank sheet offers the micrometer check" {
  tab = open_tab("/")
  tab.click("Clear the sheet")
  expect tab.is_focused("Lengths in millimetres")
  tab.click("Use the ten lengths of a micrometer check")
  expect totals(tab).join(" ") == small_micrometer
}

test "Undo and Redo step over choices, and a refused one isn't a step" {
  tab = open_with("50 2.125")
  strike(tab, "50")
  strike(tab, "1.005")
  tab.click("Leave it as it was")
  tab.click("Undo")
  expect sums(tab)[0] == "A: 50 = 50"
  tab.press("ctrl+shift+z")
  expect sums(tab)[0] == "A: 20 + 30 = 50" and tab.is_disabled("Redo")
  tab.press("ctrl+z")
  expect sums(tab)[0] == "A: 50 = 50"
}

type Way =
  | add_by_enter
  | add_by_button
  | clear
  | remove
  | resize
  | limit
  | pin
  | strike
  | restore
  | go_ahead
  | offer
  | box
  | move
  | repeat
  | plan

// These suit the job in the test below.
fn choose_by(tab: BrowserTab, way: Way) {
  match way {
    :add_by_enter => enter(tab, "Lengths in millimetres", "1")
    :add_by_button => add(tab, "1")
    :clear => tab.click("Clear the sheet")
    :remove => tab.click("Remove stack A")
    :resize => {
      tab.click("Change the length of stack A (3)")
      enter(tab, "Length of stack A", "4")
    }
    :limit => tab.type("Blocks per stack", "Up to 3")
    :pin => tab.click("Pin 3 in stack A")
    :strike => strike(tab, "4")
    :restore => tab.click("Put back all struck blocks")
    :go_ahead => {
      strike(tab, "2")
      tab.click("Go ahead anyway")
    }
    :offer => tab.click("Allow 3 blocks")
    :box => use_sizes(tab, "2 3 4 5 10 20 40 100")
    :move => move(tab, "A", "sitting 2")
    :repeat => press_repeat(tab, "A")
    :plan => tab.click("Plan the sittings")
  }
}

fn enter(tab: BrowserTab, field: Str, text: Str) {
  tab.type(field, text)
  tab.press("enter")
}

test "wherever a choice leaves the focus, the keys undo it and redo it" {
  set_time_limit(3m)
  tab = open_job(job_of(box_of("2 3 4 10 20 40 100"), 2, ["3 70", "2"]))
  strike(tab, "100")
  for way in Way.all {
    before = tab.stored(:unsent, "bench")
    choose_by(tab, way)
    after = tab.stored(:unsent, "bench")
    expect after != before
    for (keys, wanted) in [("ctrl+z", before), ("ctrl+shift+z", after), ("ctrl+z", before)] {
      tab.press(keys)
      expect tab.stored(:unsent, "bench") == wanted
    }
  }
}

test "Undo can't change the bench behind a refusal" {
  tab = open_with("2.125 50")
  tab.click("Remove stack B")
  strike(tab, "1.005")
  tab.press("ctrl+z")
  tab.click("Go ahead anyway")
  expect sums(tab) == ["A waits: ? = 2.125"]
}

test "the stacks, strikes, pins and limit outlast a reload" {
  tab = open_with("50")
  strike(tab, "50")
  tab.click("Pin 20 in stack A")
  tab.type("Blocks per stack", "Up to 3")
  tab.reload()
  expect sums(tab) == ["A: 20 + 30 = 50"] and pins(tab) == ["20"]
  expect tab.is_visible("Block 50, struck out") and tab.value("Blocks per stack") == "3"
}

test "whatever she does is saved in the one area that outlasts a crash" {
  set_time_limit(3m)
  tab = open_with("50")
  tab.run_random_steps(30)
  expect tab.stored_keys(:unsent).has("bench")
  expect tab.stored_keys(:local) == [] and tab.stored_keys(:device) == []
}

test "a sheet that was saved before there were sittings opens as one" {
  saved = `{"box":{"unit":"millimetre","rows":[[1000000,2000000,4000000,8000000]]},`
    + `"struck":[8000000],"limit":2,"stacks":[`
    + `{"letter":2,"length":3000000,"blocks":[1000000,2000000],"pins":[2000000]},`
    + `{"letter":1,"length":12000000,"blocks":[],"pins":[],"is_undecided":false}]}`
  tab = open_tab("/")
  tab.store(:local, "bench", saved)
  tab.reload()
  expect sums(tab) == ["C: 1 + 2 = 3", "B waits: ? = 12"] and pins(tab) == ["2"]
  expect tab.is_visible("Block 8, struck out") and tab.value("Blocks per stack") == "2"
  add(tab, "4")
  tab.reload()
  expect sums(tab) == ["C: 1 + 2 = 3", "B waits: ? = 12", "A: 4 = 4"]
}

// Two sittings, a pin and a strike, as they were saved before saves outlasted a crash.
fn open_earlier_sheet(length_of_a: Str = "3000000") -> BrowserTab {
  shared = `"box":{"unit":"millimetre","rows":[[1000000,2000000,4000000,8000000]]},`
    + `"struck":[8000000],"limit":2,`
  saved = `{"stet_version":2,"sittings":[{`
    + shared
    + `"stacks":[{"letter":0,"length":`
    + length_of_a
    + `,"blocks":[1000000,2000000],"pins":[]}]},{`
    + shared
    + `"stacks":[{"letter":1,"length":6000000,"blocks":[2000000,4000000],"pins":[4000000]}]}]}`
  tab = open_tab("/")
  tab.store(:local, "bench", saved)
  tab.reload()
  tab
}

test "an earlier release's sheet opens as it was, and two tabs go on from it in step" {
  set_time_limit(120s)
  (tab, other) = (open_earlier_sheet(), open_tab("/"))
  expect all_sums(tab) == [["A: 1 + 2 = 3"], ["B: 2 + 4 = 6"]] and pins(tab) == ["4"]
  expect tab.is_visible("Block 8, struck out")
  add(tab, "1")
  add(other, "4")
  tab.reload()
  for it in [tab, other] {
    expect all_sums(it) == [["A: 1 + 2 = 3", "D: 4 = 4"], ["B: 2 + 4 = 6", "C: 1 = 1"]]
    expect pins(it) == ["4"] and it.is_visible("Block 8, struck out")
  }
}

test "an earlier release's sheet that breaks a rule is never shown" {
  tab = open_earlier_sheet(length_of_a: "3000001")
  expect_unreadable(tab)
  add(tab, "200")
  expect tab.count(css(".alert")) == 0
}

test "an earlier release's sheet doesn't stand in for a newer one that can't be read" {
  tab = open_earlier_sheet()
  add(tab, "4")
  tamper(tab, `"length":3000000`, `"length":3000001`)
  expect_unreadable(tab)
}

fn expect_unreadable(tab: BrowserTab) {
  expect sums(tab)[0] == "A: 1.2 + 6.5 = 7.7"
  expect tab.has_text(css(".alert"), "Your saved sheet couldn’t be read.")
}

test "a saved bench that breaks a rule is never shown" {
  tab = open_with("50")
  tamper(tab, `"length":50000000`, `"length":50000001`)
  expect_unreadable(tab)
}

test "a saved waiting length can't pin a struck block, or another stack's" {
  set_time_limit(120s)
  tab = open_with("50 0.1")
  strike(tab, "20")
  waiting = `"blocks":[],"pins":[`
  tamper(tab, waiting, waiting + each("20000000", "50000000", "20000000,50000000"))
  expect_unreadable(tab)
}

test "a saved box can't have two blocks of one size" {
  tab = open_with("50")
  tamper(tab, ",90000000,", each(",100000000,", ",1005000,"))
  expect_unreadable(tab)
  add(tab, "200")
  expect sums(tab)[5] == "F: 50 + 70 + 80 = 200"
}

test "the page still works when nothing can be saved" {
  tab = open_with("50")
  tab.set_storage_full(true)
  add(tab, "60")
  expect sums(tab) == ["A: 50 = 50", "B: 60 = 60"]
}

test "another tab's work can't be erased by Undo, or by a refusal that was left open" {
  tab = open_with("2.125")
  strike(tab, "1.005")
  expect tab.is_visible("Go ahead anyway")
  add(open_tab("/"), "60")
  expect not tab.is_visible("Go ahead anyway") and tab.is_disabled("Undo")
  expect sums(tab)[1] == "B: 60 = 60"
}

test "the page fits a phone, even with the widest length" {
  tab = open_with("41.125 9999.999999")
  tab.resize(375, 800)
  expect not tab.overflows_horizontally(css("html"))
}

test "a printout has the sums, pins, reasons and the box, and none of the controls" {
  tab = open_with("7.7 50 2.125 2.375")
  tab.click("Pin 1.2 in stack A")
  strike(tab, "50")
  controls = [
    "Undo",
    "Print",
    "Lengths in millimetres",
    "Blocks per stack",
    "Plan the sittings",
    "Clear the sheet",
    "Remove stack A",
    "Pin all of stack A",
    "Move stack A",
    "Use 2.376 (+0.001)",
    "Change the box",
    "Press a figure to pin that block, or a total to change it.",
    "Press a block to strike it out, or to pin it in a stack.",
    "Stack B was rearranged.",
  ]
  expect controls.all(control => tab.is_visible(control))

  tab.set_printing(true)
  expect controls.filter(control => tab.is_visible(control)) == []
  expect sums(tab)
    == ["A: 1.2 + 6.5 = 7.7", "B: 20 + 30 = 50", "C: 1.005 + 1.120 = 2.125", "D waits: ? = 2.375"]
  expect pins(tab) == ["1.2"] and reasons(tab) == ["It needs 1.005, which stack C (2.125) holds."]
  expect tab.is_visible("Metric, 87 blocks") and tab.texts(css(".block .size")).size == 87
  expect tab.texts(css(".taken .size, .taken .tag")).join(" ")
    == "1.005 C 1.12 C 1.2 A 6.5 A 20 B 30 B"
  expect tab.texts(css(".box .struck")) == ["50"]
}

test "a printout fits the width of the paper, with no sum over another" {
  tab = open_with("2.5 5.1 7.7 10.3 12.9 41.125 9999.999999")
  a4_inside_margins = 718
  tab.resize(a4_inside_margins, 1000)
  tab.set_printing(true)
  parts = tab.bounding_boxes(css(".column, .box"))
  expect parts.size == 8
  for at, part in parts {
    expect 0.0 <= part.x and part.x + part.width <= F64(a4_inside_margins)
    expect not parts[..at].any(earlier => earlier.overlaps(part))
  }

  expect not tab.overflows_horizontally(css("html"))
}

test "a printout names its unit above the sums" {
  (standard, unit) = each(("Metric, 47 blocks", "millimetres"), ("Inch, 81 blocks", "inches"))
  tab = open_tab("/")
  for button in ["Clear the sheet", "Change the box", standard, "Use this box"] {
    tab.click(button)
  }

  add(tab, "2")
  tab.set_printing(true)
  note = css("p", text: "All figures are in {unit}.")
  expect tab.bounding_box(note).y < tab.bounding_box(css(".column")).y
}

type FakePrinter {}

FakePrinter is Printer {
  fn print(self) {}
}

test "Print asks the browser to print" with Printer = FakePrinter {} {
  tab = open_tab("/")
  expect Printer.print.calls.size == 0
  tab.click("Print")
  expect Printer.print.calls.size == 1
}

test "random use never breaks the page" {
  set_time_limit(3m)
  tab = open_tab("/")
  tab.run_random_steps(60)
  expect tab.is_visible("Gauge Block Stacks")
}
