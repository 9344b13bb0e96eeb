// Why a length can't be made, and what to do about it.
import ../bench { Bench }
import ../choice { Offer }
import ../obstacles { Obstacle }
import ../stack { Stack }
import ../wording { explain, offer_label }

pub view Advice(
  bench: Bench,
  stack: Stack,
  obstacles: List<Obstacle>,
  offers: List<Offer>,
  on.accept: Offer,
) {
  <p class="reasons">{explain(obstacles, bench, stack)}</p>
  if not offers.any(offer => offer.terms is :other_length) {
    <p>"The blocks that are left make no other length."</p>
  }
  <div class="offers">
    for i, offer in offers key i {
      <button class="small" on.click={on.accept(offer)}>{offer_label(offer, stack)}</button>
    }
  </div>
}
