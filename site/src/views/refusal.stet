// Tells her that a choice was refused, what it would have cost, and how else she could have it.
import widgets/dialog
import ../length { show }
import ../repeat_wording { would_be_repeated }
import ../request { Outcome }
import ../session
import ../shown
import ../stack { Stack }
import ../wording { forgotten_strikes, listed, refusal_title, stack_in }
import ./advice { Advice }

pub view RefusalDialog(refusal: Outcome) {
  live costs = refusal.costs()

  <dialog.Dialog
    class="refusal"
    aria-labelledby="refusal-title"
    on.close={session.dismiss_refusal()}
  >
    <h2 id="refusal-title">{refusal_title(refusal.request)}</h2>
    if refusal.request is :repeat(letter) {
      <p>{would_be_repeated(refusal.before, refusal.after, letter)}</p>
    }
    <p>
      "Your stacks and pins are as they were. If you go ahead"
      if @costs.size > 2 { ", all {@costs.size} of these happen:" } else { ":" }
    </p>
    <ul>
      for i, cost in @costs key i {
        <li>
          match cost.loss {
            :whole_sheet => <strong>
              "The sheet is cleared, since its lengths are in {shown.bench.box.unit.plural}."
            </strong>
            :pins(stack, pins) => <strong>
              "{stack_in(refusal.before, cost.sitting, stack)} loses its pin on {listed(pins.map(show))}."
            </strong>
            :stack(stack) => <LostStack refusal={refusal} sitting={cost.sitting} stack={stack}/>
            :strikes(blocks) => <strong>{forgotten_strikes(blocks)}</strong>
          }
        </li>
      }
    </ul>
    if @costs.any(cost => cost.loss is :stack(_)) {
      <p class="muted">
        "Taking an offer goes ahead too. A length that can’t be made waits on the sheet."
      </p>
    }
    <footer>
      <button on.click={session.go_ahead()}>"Go ahead anyway"</button>
      <button class="primary" autofocus on.click={session.dismiss_refusal()}>
        "Leave it as it was"
      </button>
    </footer>
  </dialog.Dialog>
}

view LostStack(refusal: Outcome, sitting: Int, stack: Stack) {
  <strong>
    "{stack_in(refusal.before, sitting, stack)} "
    if stack.is_undecided { "is left unbuilt." } else { "can’t be made." }
  </strong>
  <Advice
    stack={stack}
    setting={:in_refusal(refusal, sitting)}
    on.accept={session.go_ahead(offer: value)}
  />
}
