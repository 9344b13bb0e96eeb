// The squared paper that the sums are written on.
import ../bench { Bench, max_limit }
import ../example { is_example }
import ../length { Length, Unit }
import ../saved
import ../session
import ../shown
import ../wording { tally }
import ./column { Column }
import ./entry { LengthEntry }
import ./sittings { Sittings }

// Only the sitting that's shown has the controls and the tabs. The others are seen on paper alone.
pub view Sheet(bench: Bench, is_shown: Bool) {
  <section class="paper" aria-label={if is_shown { "Stacks" } else { none }}>
    if is_shown { <Controls/> }
    <p class="unit">"All figures are in {bench.box.unit.plural}."</p>
    if is_shown { <Sittings><Sums bench={bench}/></Sittings> } else { <Sums bench={bench}/> }
    if not bench.stacks.is_empty() {
      <footer>
        <p class="tally">
          if is_example(saved.job) {
            "These are examples. Clear the sheet to start your own."
          } else {
            {tally(bench.stacks)}
          }
        </p>
        if is_shown {
          <p class="hint">"Press a figure to pin that block, or a total to change it."</p>
        }
      </footer>
    }
  </section>
}

view Sums(bench: Bench) {
  <div class="squares" tabindex="-1">
    for stack in bench.stacks { <Column bench={bench} stack={stack}/> }
    if bench.stacks.is_empty() { <BlankSheet/> }
  </div>
}

view Controls() {
  live is_blank = shown.bench.stacks.is_empty()

  <header>
    <LengthEntry/>
    <LimitPicker/>
    <div class="row">
      <button disabled={@is_blank} on.click={session.plan_the_sittings()}>
        "Plan the sittings"
      </button>
      <button class="ghost" disabled={@is_blank} on.click={clear_sheet()}>"Clear the sheet"</button>
    </div>
  </header>
}

view LimitPicker() {
  <label class="limit">
    "Blocks per stack"
    <select value={shown.bench.limit} on.change={session.make(:limit(value))}>
      for limit in 1..=max_limit { <option value="{limit}">"Up to {limit}"</option> }
    </select>
  </label>
}

fn clear_sheet() {
  session.make(:clear)
  Window.focus("lengths")
}

view BlankSheet() {
  <div class="blank">
    <p>"Type every length you’ll test, and each gets blocks of its own."</p>
    <button on.click={session.make(:add(micrometer_series(shown.bench.box.unit)))}>
      "Use the ten lengths of a micrometer check"
    </button>
  </div>
}

// The usual lengths, which stop the spindle at different points of its turn.
fn micrometer_series(unit: Unit) -> List<Length> {
  thousandths = match unit {
    :millimetre => [2500, 5100, 7700, 10_300, 12_900, 15_000, 17_600, 20_200, 22_800, 25_000]
    :inch => [105, 210, 315, 420, 500, 605, 710, 815, 920, 1000]
  }

  thousandths.map(count => Length(count * 1000))
}
