// Ways for the page tests to read the page and to work it.
import json
import test_tabs { BrowserTab, css, open_tab, role }
import ./helpers { job_of, small_box }
import ./job { Job }

// Each column of the sitting that's shown, such as "A: 1.2 + 6.5 = 7.7".
pub fn sums(tab: BrowserTab) -> List<Text> {
  columns = "[aria-label=Stacks] .column"
  List.filled_by(tab.count(css(columns)), at => {
    column = "{columns}:nth-of-type({at + 1})"
    letter = tab.texts(css("{column} header .tag")).join("")
    blocks = tab.texts(css("{column} li")).join(" + ")
    total = tab.texts(css("{column} .total .figure")).join("")
    state = if tab.count(css("{column}.waiting")) > 0 { " waits" } else { "" }
    "{letter}{state}: {blocks} = {total}"
  })
}

// The totals on the page, without the zeros that line them up.
pub fn totals(tab: BrowserTab) -> List<Text> {
  tab.texts(css(".total .figure")).map(total => total.without_trailing_zeros())
}

pub fn add(tab: BrowserTab, lengths: Str) {
  tab.type(css("#lengths"), lengths)
  tab.click("Add")
}

// Opens the page with these lengths in place of the examples.
pub fn open_with(lengths: Str) -> BrowserTab {
  tab = open_tab("/")
  tab.click("Clear the sheet")
  add(tab, lengths)
  tab
}

// Adds the lengths, of which B has to wait, and takes its offer.
pub fn open_in_two_sittings(lengths: Str) -> BrowserTab {
  tab = open_with(lengths)
  tab.click(css("[aria-label='Stack B'] button", text: "Build it in a new sitting"))
  tab
}

// Opens the page as if this job had been saved.
pub fn open_job(job: Job) -> BrowserTab {
  tab = open_tab("/")
  tab.store(:unsent, "bench", json.encode(job))
  tab.reload()
  tab
}

pub fn use_sizes(tab: BrowserTab, listing: Str) {
  tab.click("Change the box")
  tab.type("Sizes", listing)
  tab.click("Use this box")
}

// Opens the page with these lengths, the blocks 1, 2, 3 and 4, and a limit of 2.
pub fn open_with_small_box(lengths: Str) -> BrowserTab {
  tab = open_job(job_of(small_box(), 2, [""]))
  add(tab, lengths)
  tab
}

pub fn comma_message(quoted: Str) -> Text {
  "“{quoted}” has a comma that could be a decimal mark. "
    + "Use a point for decimals, and a space between lengths."
}

// What the open refusal says that going ahead would cost.
pub fn losses(tab: BrowserTab) -> List<Text> { tab.texts(css("dialog strong")) }

pub fn reasons(tab: BrowserTab) -> List<Text> { tab.texts(css(".reasons")) }

pub fn offers(tab: BrowserTab) -> List<Text> { tab.texts(css(".offers button")) }

// The newest comes first.
pub fn messages(tab: BrowserTab) -> List<Text> {
  tab.texts(css(".toast")).map(text => text.replace(" ×", ""))
}

pub fn press_block(tab: BrowserTab, block: Str) { tab.click(css(".slot .size", text: block)) }

pub fn strike(tab: BrowserTab, block: Str) {
  press_block(tab, block)
  tab.click("Strike out {block}")
}

pub fn pins(tab: BrowserTab) -> List<Text> { tab.texts(css(".line[aria-pressed=true] .figure")) }

// Each block that's out of the box, and the letter that's in its place, as in "1 A 2 C".
pub fn holders(tab: BrowserTab) -> Text { tab.texts(css(".taken .size, .taken .tag")).join(" ") }

pub fn sittings(tab: BrowserTab) -> List<Text> { tab.texts(role(:tab)) }

pub fn shown(tab: BrowserTab) -> Text {
  tab.texts(css("[role=tab][aria-selected=true] strong")).join("")
}

pub fn switch_to(tab: BrowserTab, number: Int) {
  tab.click(css("[role=tab] strong", text: "Sitting {number}"))
}

pub fn move(tab: BrowserTab, letter: Str, to: Str) {
  tab.click("Move stack {letter}")
  tab.click("Move to {to}")
}

pub fn press_repeat(tab: BrowserTab, letter: Str) {
  tab.click("Repeat in every sitting: stack {letter}")
}

// The sums of each sitting in turn. It leaves the last one shown.
pub fn all_sums(tab: BrowserTab) -> List<List<Text>> {
  List.filled_by(sittings(tab).size, at => {
    switch_to(tab, at + 1)
    sums(tab)
  })
}
