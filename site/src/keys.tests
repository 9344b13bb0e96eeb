import test_tabs { BrowserTab, css }
import ./helpers { box_of, job_of }
import ./page_helpers { add, move, open_job, open_with, press_repeat, strike, sums, use_sizes }

with test_tabs

type Way =
  | add_by_enter
  | add_by_button
  | clear
  | remove
  | resize
  | limit
  | pin
  | strike
  | restore
  | go_ahead
  | offer
  | box
  | move
  | repeat
  | plan

// These suit the job in the test below.
fn choose_by(tab: BrowserTab, way: Way) {
  match way {
    :add_by_enter => enter(tab, "Lengths in millimetres", "1")
    :add_by_button => add(tab, "1")
    :clear => tab.click("Clear the sheet")
    :remove => tab.click("Remove stack A")
    :resize => {
      tab.click("Change the length of stack A (3)")
      enter(tab, "Length of stack A", "4")
    }
    :limit => tab.type("Blocks per stack", "Up to 3")
    :pin => tab.click("Pin 3 in stack A")
    :strike => strike(tab, "4")
    :restore => tab.click("Put back all struck blocks")
    :go_ahead => {
      strike(tab, "2")
      tab.click("Go ahead anyway")
    }
    :offer => tab.click("Allow 3 blocks")
    :box => use_sizes(tab, "2 3 4 5 10 20 40 100")
    :move => move(tab, "A", "sitting 2")
    :repeat => press_repeat(tab, "A")
    :plan => tab.click("Plan the sittings")
  }
}

fn enter(tab: BrowserTab, field: Str, text: Str) {
  tab.type(field, text)
  tab.press("enter")
}

test "wherever a choice leaves the focus, the keys undo it and redo it" {
  set_time_limit(3m)
  tab = open_job(job_of(box_of("2 3 4 10 20 40 100"), 2, ["3 70", "2"]))
  strike(tab, "100")
  for way in Way.all {
    before = tab.stored(:unsent, "bench")
    choose_by(tab, way)
    after = tab.stored(:unsent, "bench")
    expect after != before
    for (keys, wanted) in [("ctrl+z", before), ("ctrl+shift+z", after), ("ctrl+z", before)] {
      tab.press(keys)
      expect tab.stored(:unsent, "bench") == wanted
    }
  }
}

test "Undo can't change the bench behind a refusal" {
  tab = open_with("2.125 50")
  tab.click("Remove stack B")
  strike(tab, "1.005")
  tab.press("ctrl+z")
  tab.click("Go ahead anyway")
  expect sums(tab) == ["A waits: ? = 2.125"]
}

test "while the field is empty, the keys for Undo and Redo work there" {
  set_time_limit(120s)
  modifier = each("ctrl", "meta")
  tab = open_with("")
  for typed in ["2.5 5.1", "7.7"] {
    tab.type(css("#lengths"), typed)
    tab.press("enter")
  }

  all = sums(tab)
  expect all.size == 3
  tab.press("{modifier}+z")
  expect sums(tab) == all[..2] and tab.value(css("#lengths")) == ""
  tab.press("{modifier}+shift+z")
  expect sums(tab) == all and tab.value(css("#lengths")) == ""
  tab.click("Clear the sheet")
  tab.press("{modifier}+z")
  expect sums(tab) == all and tab.value(css("#lengths")) == "" and tab.is_focused(css("#lengths"))
}

test "in a field with nothing to undo, Ctrl+Z doesn't find its way to the sheet" {
  set_time_limit(120s)
  tab = open_with("2.5")
  tab.click("Change the length of stack A (2.5)")
  for _ in 0..3 { tab.press("ctrl+z") }
  expect sums(tab) == ["A: 2.5 = 2.5"] and tab.is_focused("Length of stack A")
}

test "with typing in the field, or in any other field, those keys leave the sheet alone" {
  set_time_limit(120s)
  tab = open_with("2.5")
  for typed in ["12", " "] {
    tab.type(css("#lengths"), typed)
    tab.press("ctrl+z")
    expect sums(tab) == ["A: 2.5 = 2.5"]
  }

  tab.type(css("#lengths"), "")
  for (button, field) in [
    ("Change the length of stack A (2.5)", "Length of stack A"),
    ("Change the box", "Sizes"),
  ] {
    tab.click(button)
    tab.type(field, "")
    tab.press("ctrl+z")
    expect tab.count(css(".column")) == 1
    tab.press("escape")
  }
}
