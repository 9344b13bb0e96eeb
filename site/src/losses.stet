// What a refused choice would have cost.
import ./bench { Bench }
import ./choice { Choice, Offer }
import ./length { Length }
import ./meaning { asked_limit, is_as_asked, is_real, is_to_be_struck, loses_only }
import ./moves { Move }
import ./offers { offer_elsewhere, offers_for }
import ./request { Outcome }
import ./stack { Stack }

pub type Loss = whole_sheet | pins(Stack, List<Length>) | stack(Stack) | strikes(List<Length>)

pub fn losses_from(bench: Bench, choice: Choice, outcome: Bench) -> List<Loss> {
  proved require is_as_asked(bench, choice, outcome.draft())
  claim loses_only(result, bench, choice, outcome)
  claim every loss in result { is_real(loss, bench, choice, outcome) }

  var found = List<Loss>()
  forgotten = bench.struck.filter(block => not outcome.struck.has(block))
  if choice is :use_box(_) and not forgotten.is_empty() { found.push(:strikes(forgotten)) }

  if outcome.box.unit != bench.box.unit and not bench.stacks.is_empty() {
    found.push(:whole_sheet)
    return found
  }

  for at, before in bench.stacks {
    invariant every was in bench.stacks[..at] {
      meaning.removes(choice, was.letter)
        or any now in outcome.stacks { meaning.survives(was, choice, now, found) }
    }

    after = outcome.stack(before.letter) else continue
    spec kept = after
    is_offered = choice is :accept(offer) and offer.stack.letter == before.letter
    lost_pins = before.pins.filter(pin => not after.pins.has(pin))
    if not (lost_pins.is_empty() or is_offered or choice is :unpin(_, _)) {
      found.push(:pins(before, lost_pins))
    }

    if (before.is_built() or is_offered) and not after.is_built() { found.push(:stack(after)) }

    // Whatever this stack loses has now been listed.
    prove meaning.survives(before, choice, kept, found)
  }

  found
}

// The offers for a stack that would be lost, apart from any that would take the choice back.
pub fn offers_after(refusal: Outcome, sitting: Int, stack: Stack) -> List<Offer> {
  require 0 <= sitting < refusal.effects.size

  claim if refusal.request is :choice(:strike(block), _) {
    every offer in result {
      is_to_be_struck(refusal.effects[sitting].bench, :accept(offer), block)
    }
  }

  claim if refusal.request is :choice(:limit(limit), _) {
    every offer in result {
      asked_limit(refusal.effects[sitting].bench, :accept(offer)) == limit
    }
  }

  claim if refusal.request is :choice(:pin(letter, blocks), _) and letter == stack.letter {
    every offer in result {
      every pin in stack.pins { offer.stack.pins.has(pin) or not blocks.has(pin) }
    }
  }

  outcome = refusal.effects[sitting].bench
  :choice(choice, _) = refusal.request else return offers_for(outcome, stack)
  wanted: List<Length> = if choice is :pin(_, blocks) { blocks } else { [] }
  offers_for(outcome, stack, wanted).filter(offer => not takes_back(offer, choice))
}

// The offer of another sitting for a stack that would be lost. A new one would lack a repeat, so
// she'd have it in only some of them.
pub fn elsewhere_after(refusal: Outcome, stack: Stack) -> Move? {
  claim if result is some(move) and refusal.request is :repeat(_) {
    move.to < refusal.after.sittings.size
  }

  move = try offer_elsewhere(refusal.after, stack)
  if refusal.request is :repeat(_) and move.to == refusal.after.sittings.size { return none }
  move
}

fn takes_back(offer: Offer, choice: Choice) -> Bool {
  match offer.terms {
    :restore(blocks) => choice is :strike(block) and blocks.has(block)
    :raise_limit(_) => choice is :limit(_)
    :other_length | :unpin => false
  }
}
