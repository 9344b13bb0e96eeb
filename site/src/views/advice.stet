// Why a length can't be made, and what to do about it.
import ../bench { Bench }
import ../choice { Offer }
import ../job { Job }
import ../moves { Move }
import ../obstacles { Obstacle }
import ../request { Request }
import ../shown
import ../stack { Stack }
import ../wording { explain, move_label, offer_label }

// `bench` is the length's own sitting in `job`. That's the job that she sees, except in a refusal.
pub view Advice(
  seen: Job,
  job: Job,
  bench: Bench,
  stack: Stack,
  obstacles: List<Obstacle>,
  elsewhere: Move?,
  offers: List<Offer>,
  on.accept: Request,
) {
  <p class="reasons">{explain(obstacles, bench, stack)}</p>
  if not offers.any(offer => offer.terms is :other_length) {
    <p>"The blocks that are left make no other length."</p>
  }
  <div class="offers">
    if elsewhere is some(move) {
      <button class="small" on.click={on.accept(:move(move))}>{move_label(move, job, seen)}</button>
    }
    for i, offer in offers key i {
      <button class="small" on.click={on.accept(:choice(:accept(offer), shown.sitting))}>
        {offer_label(offer, stack)}
      </button>
    }
  </div>
}
