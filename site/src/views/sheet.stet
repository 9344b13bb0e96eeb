// The squared paper that the sums are written on.
import ../bench { Bench, max_limit }
import ../example { is_example }
import ../saved
import ../session
import ../shown
import ../wording { tally }
import ./column { Column }
import ./entry { LengthEntry }
import ./sittings { Sittings }
import ../length { Length, Unit }

pub view Sheet() {
  live stacks = shown.bench.stacks

  <section class="paper" aria-label="Stacks">
    <header>
      <LengthEntry/>
      <LimitPicker/>
      <div class="row">
        <button disabled={@stacks.is_empty()} on.click={session.plan_the_sittings()}>
          "Plan the sittings"
        </button>
        <button class="ghost" disabled={@stacks.is_empty()} on.click={clear_sheet()}>
          "Clear the sheet"
        </button>
      </div>
    </header>
    <UnitNote/>
    <Sittings>
      <div class="squares" tabindex="-1">
        for stack in @stacks { <Column bench={shown.bench} stack={stack}/> }
        if @stacks.is_empty() { <BlankSheet/> }
      </div>
    </Sittings>
    if not @stacks.is_empty() {
      <footer>
        <p class="tally">
          if is_example(saved.job) {
            "These are examples. Clear the sheet to start your own."
          } else {
            {tally(@stacks)}
          }
        </p>
        <p class="hint">"Press a figure to pin that block, or a total to change it."</p>
      </footer>
    }
  </section>
}

// The sums of a sitting that isn't shown, which are only seen on paper.
pub view PrintedSheet(bench: Bench) {
  <section class="paper">
    <UnitNote/>
    <div class="squares">
      for stack in bench.stacks { <Column bench={bench} stack={stack}/> }
    </div>
    <footer><p class="tally">{tally(bench.stacks)}</p></footer>
  </section>
}

view UnitNote() {
  <p class="unit">"All figures are in {shown.bench.box.unit.plural}."</p>
}

view LimitPicker() {
  <label class="limit">
    "Blocks per stack"
    <select value={shown.bench.limit} on.change={session.make(:limit(value))}>
      for limit in 1..=max_limit { <option value="{limit}">"Up to {limit}"</option> }
    </select>
  </label>
}

fn clear_sheet() {
  session.make(:clear)
  Window.focus("lengths")
}

view BlankSheet() {
  <div class="blank">
    <p>"Type every length you’ll test, and each gets blocks of its own."</p>
    <button on.click={session.make(:add(micrometer_series(shown.bench.box.unit)))}>
      "Use the ten lengths of a micrometer check"
    </button>
  </div>
}

// The usual lengths, which stop the spindle at different points of its turn.
fn micrometer_series(unit: Unit) -> List<Length> {
  thousandths = match unit {
    :millimetre => [2500, 5100, 7700, 10_300, 12_900, 15_000, 17_600, 20_200, 22_800, 25_000]
    :inch => [105, 210, 315, 420, 500, 605, 710, 815, 920, 1000]
  }

  thousandths.map(count => Length(count * 1000))
}
