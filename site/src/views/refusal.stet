// Tells her that a choice was refused, what it would have cost, and how else she could have it.
import widgets/dialog
import ../choice { Refusal }
import ../length { show }
import ../losses { offers_after }
import ../obstacles { diagnose }
import ../session
import ../stack { Stack }
import ../wording { forgotten_strikes, listed, refusal_title }
import ./advice { Advice }

pub view RefusalDialog(refusal: Refusal) {
  <dialog.Dialog
    class="refusal"
    aria-labelledby="refusal-title"
    on.close={session.dismiss_refusal()}
  >
    <h2 id="refusal-title">{refusal_title(refusal.choice)}</h2>
    <p>
      "Your stacks and pins are as they were. If you go ahead"
      if refusal.losses.size > 2 { ", all {refusal.losses.size} of these happen:" } else { ":" }
    </p>
    <ul>
      for i, loss in refusal.losses key i {
        <li>
          match loss {
            :whole_sheet => <strong>
              "The sheet is cleared, since its lengths are in {session.bench.box.unit.plural}."
            </strong>
            :pins(stack, pins) => <strong>
              "Stack {stack.title()} loses its pin on {listed(pins.map(show))}."
            </strong>
            :stack(stack) => <LostStack refusal={refusal} stack={stack}/>
            :strikes(blocks) => <strong>{forgotten_strikes(blocks)}</strong>
          }
        </li>
      }
    </ul>
    if refusal.losses.any(loss => loss is :stack(_)) {
      <p class="muted">
        "Taking an offer goes ahead too. A length that can’t be made waits on the sheet."
      </p>
    }
    <footer>
      <button on.click={session.go_ahead()}>"Go ahead anyway"</button>
      <button class="primary" autofocus on.click={session.dismiss_refusal()}>
        "Leave it as it was"
      </button>
    </footer>
  </dialog.Dialog>
}

view LostStack(refusal: Refusal, stack: Stack) {
  live obstacles = diagnose(refusal.outcome, stack)
  live offers = offers_after(refusal, stack)

  <strong>
    "Stack {stack.title()} "
    if stack.is_undecided { "is left unbuilt." } else { "can’t be made." }
  </strong>
  <Advice
    bench={refusal.outcome}
    stack={stack}
    obstacles={@obstacles}
    offers={@offers}
    on.accept={session.go_ahead(offer: value)}
  />
}
