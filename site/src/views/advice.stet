// Why a length can't be made, and what to do about it.
import ../bench { Bench }
import ../moves { Move }
import ../obstacles { diagnose }
import ../offers { elsewhere_after, offer_elsewhere, offers_after, offers_for }
import ../request { Outcome, Request }
import ../saved
import ../shown
import ../stack { Stack }
import ../wording { explain, move_label, offer_label }

// The length waits in one of her sittings, or it would if she went ahead with a refusal.
pub type Setting = on_the_sheet(Bench) | in_refusal(Outcome, sitting: Int)

pub view Advice(stack: Stack, setting: Setting, on.accept: Request) {
  live bench = match setting {
    :on_the_sheet(bench) => bench
    :in_refusal(refusal, sitting) => refusal.effects[sitting].bench
  }

  // Each of these is a search. They're kept apart so that a change in another sitting redoes only
  // the last.
  live obstacles = diagnose(@bench, stack)
  live offers = match setting {
    :on_the_sheet(bench) => offers_for(bench, stack)
    :in_refusal(refusal, sitting) => offers_after(refusal, sitting, stack)
  }

  live elsewhere = match setting {
    :on_the_sheet(_) => offer_elsewhere(saved.job, stack)
    :in_refusal(refusal, _) => elsewhere_after(refusal, stack)
  }

  <p class="reasons">{explain(@obstacles, @bench, stack)}</p>
  if not @offers.any(offer => offer.terms is :other_length) {
    <p>"The blocks that are left make no other length."</p>
  }
  <div class="offers">
    if @elsewhere is some(move) {
      <button class="small" on.click={on.accept(:move(move))}>{label_of(move, setting)}</button>
    }
    for i, offer in @offers key i {
      <button class="small" on.click={on.accept(:choice(:accept(offer), shown.sitting))}>
        {offer_label(offer, stack)}
      </button>
    }
  </div>
}

fn label_of(move: Move, setting: Setting) -> Text {
  match setting {
    :on_the_sheet(_) => move_label(move, saved.job, seen: saved.job)
    :in_refusal(refusal, _) => move_label(move, refusal.after, seen: refusal.before)
  }
}
