// What a refused choice would have cost.
import ./bench { Bench }
import ./choice { Choice, Offer, Refusal }
import ./length { Length }
import ./offers { offers_for }
import ./stack { Stack }

pub type Loss = whole_sheet | pins(Stack, List<Length>) | stack(Stack)

pub fn losses(bench: Bench, refusal: Refusal) -> List<Loss> {
  var found = List<Loss>()
  for before in bench.stacks {
    // Only a box in the other unit takes lengths away, and it takes them all.
    after = refusal.outcome.stack(before.letter) else return [:whole_sheet]
    lost_pins = before.pins.filter(pin => not after.pins.has(pin))
    if not lost_pins.is_empty() { found.push(:pins(before, lost_pins)) }
    if before.is_built() and not after.is_built() { found.push(:stack(after)) }
  }

  found
}

// The offers for a stack that would be lost, apart from any that would take the choice back.
pub fn offers_after(refusal: Refusal, stack: Stack) -> List<Offer> {
  offers_for(refusal.outcome, stack).filter(offer => not takes_back(offer, refusal.choice))
}

fn takes_back(offer: Offer, choice: Choice) -> Bool {
  match offer.terms {
    :restore(blocks) => choice is :strike(block) and blocks.has(block)
    :raise_limit(_) => choice is :limit(_)
    :unpin => choice is :pin(letter, _) and letter == offer.stack.letter
    :other_length => false
  }
}
