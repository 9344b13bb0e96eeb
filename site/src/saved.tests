import test_tabs { BrowserTab, css, open_tab }
import ./helpers { job_of, small_box }
import ./page_helpers { add, all_sums, open_job, open_with, pins, strike, sums }

with test_tabs

test "the stacks, strikes, pins and limit outlast a reload" {
  tab = open_with("50")
  strike(tab, "50")
  tab.click("Pin 20 in stack A")
  tab.type("Blocks per stack", "Up to 3")
  tab.reload()
  expect sums(tab) == ["A: 20 + 30 = 50"] and pins(tab) == ["20"]
  expect tab.is_visible("Block 50, struck out") and tab.value("Blocks per stack") == "3"
}

test "whatever she does is saved in the one area that outlasts a crash" {
  set_time_limit(3m)
  tab = open_with("50")
  tab.run_random_steps(30)
  expect tab.stored_keys(:unsent).has("bench")
  expect tab.stored_keys(:local) == [] and tab.stored_keys(:device) == []
}

test "a sheet that was saved before there were sittings opens as one" {
  saved = `{"box":{"unit":"millimetre","rows":[[1000000,2000000,4000000,8000000]]},`
    + `"struck":[8000000],"limit":2,"stacks":[`
    + `{"letter":2,"length":3000000,"blocks":[1000000,2000000],"pins":[2000000]},`
    + `{"letter":1,"length":12000000,"blocks":[],"pins":[],"is_undecided":false}]}`
  tab = open_tab("/")
  tab.store(:local, "bench", saved)
  tab.reload()
  expect sums(tab) == ["C: 1 + 2 = 3", "B waits: ? = 12"] and pins(tab) == ["2"]
  expect tab.is_visible("Block 8, struck out") and tab.value("Blocks per stack") == "2"
  add(tab, "4")
  tab.reload()
  expect sums(tab) == ["C: 1 + 2 = 3", "B waits: ? = 12", "A: 4 = 4"]
}

// Two sittings, a pin and a strike, as they were saved before saves outlasted a crash.
fn open_earlier_sheet(length_of_a: Str = "3000000") -> BrowserTab {
  shared = `"box":{"unit":"millimetre","rows":[[1000000,2000000,4000000,8000000]]},`
    + `"struck":[8000000],"limit":2,`
  saved = `{"stet_version":2,"sittings":[{`
    + shared
    + `"stacks":[{"letter":0,"length":`
    + length_of_a
    + `,"blocks":[1000000,2000000],"pins":[]}]},{`
    + shared
    + `"stacks":[{"letter":1,"length":6000000,"blocks":[2000000,4000000],"pins":[4000000]}]}]}`
  tab = open_tab("/")
  tab.store(:local, "bench", saved)
  tab.reload()
  tab
}

test "an earlier release's sheet opens as it was, and two tabs go on from it in step" {
  set_time_limit(120s)
  (tab, other) = (open_earlier_sheet(), open_tab("/"))
  expect all_sums(tab) == [["A: 1 + 2 = 3"], ["B: 2 + 4 = 6"]] and pins(tab) == ["4"]
  expect tab.is_visible("Block 8, struck out")
  add(tab, "1")
  add(other, "4")
  tab.reload()
  for it in [tab, other] {
    expect all_sums(it) == [["A: 1 + 2 = 3", "D: 4 = 4"], ["B: 2 + 4 = 6", "C: 1 = 1"]]
    expect pins(it) == ["4"] and it.is_visible("Block 8, struck out")
  }
}

test "an earlier release's sheet that breaks a rule is never shown" {
  tab = open_earlier_sheet(length_of_a: "3000001")
  expect_unreadable(tab)
  add(tab, "200")
  expect tab.count(css(".alert")) == 0
}

test "an earlier release's sheet doesn't stand in for a newer one that can't be read" {
  tab = open_earlier_sheet()
  add(tab, "4")
  tamper(tab, `"length":3000000`, `"length":3000001`)
  expect_unreadable(tab)
}

// Changes the saved text, as a hand or another version of the page might.
fn tamper(tab: BrowserTab, part: Str, replacement: Str) {
  saved = tab.stored(:unsent, "bench") else panic("nothing was saved")
  expect saved.count(part) == 1
  tab.store(:unsent, "bench", saved.replace(part, replacement))
  tab.reload()
}

fn expect_unreadable(tab: BrowserTab) {
  expect sums(tab)[0] == "A: 1.2 + 6.5 = 7.7"
  expect tab.has_text(css(".alert"), "Your saved sheet couldn’t be read.")
}

test "a saved bench that breaks a rule is never shown" {
  tab = open_with("50")
  tamper(tab, `"length":50000000`, `"length":50000001`)
  expect_unreadable(tab)
}

test "a saved waiting length can't pin a struck block, or another stack's" {
  set_time_limit(120s)
  tab = open_with("50 0.1")
  strike(tab, "20")
  waiting = `"blocks":[],"pins":[`
  tamper(tab, waiting, waiting + each("20000000", "50000000", "20000000,50000000"))
  expect_unreadable(tab)
}

test "a saved box can't have two blocks of one size" {
  tab = open_with("50")
  tamper(tab, ",90000000,", each(",100000000,", ",1005000,"))
  expect_unreadable(tab)
  add(tab, "200")
  expect sums(tab)[5] == "F: 50 + 70 + 80 = 200"
}

test "saved sittings that share a letter, or not the limit, are never shown" {
  set_time_limit(120s)
  tab = open_job(job_of(small_box(), 2, ["1", "2"]))
  (part, replacement) = each(
    (`"letter":1`, `"letter":0`),
    (`"limit":2,"stacks":[{"letter":1`, `"limit":3,"stacks":[{"letter":1`),
  )
  tamper(tab, part, replacement)
  expect_unreadable(tab)
}

test "the page still works when nothing can be saved" {
  tab = open_with("50")
  tab.set_storage_full(true)
  add(tab, "60")
  expect sums(tab) == ["A: 50 = 50", "B: 60 = 60"]
}
