// The squared paper that the sums are written on.
import ../session
import ./column { Column }

pub view Sheet() {
  <section class="paper" aria-label="Stacks">
    <div class="squares">
      for stack in session.bench.stacks { <Column stack={stack}/> }
    </div>
  </section>
}
