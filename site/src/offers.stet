// Ways out for a waiting length, or for a stack that a refused choice would cost. Each uses only
// blocks that no other stack holds, so it's sure to work.
import ./bench { Bench, Limit, max_limit }
import ./budget { Budget, OutOfSteps }
import ./choice { Choice, Offer }
import ./completion { Completion }
import ./job { Job }
import ./length { Length }
import ./meaning { asked_limit, is_to_be_struck }
import ./moves { Move }
import ./request { Outcome }
import ./stack { Stack }
import ./stock
import ./supply { Supply }

const steps_for_an_offer = 1_000_000

// The earliest other sitting whose free blocks make the length with its pins, or else a new one.
pub fn offer_elsewhere(job: Job, stack: Stack) -> Move? {
  claim if result is some(move) {
    move.letter == stack.letter
      and move.to <= job.sittings.size
      and (move.to == job.sittings.size or not job.sittings[move.to].has(stack.letter))
  }

  first = job.sittings[0]
  usable = stock.usable(first)
  alone = try completed(stack, usable, first.limit)
  for to, bench in job.sittings {
    held = bench.held_by_others(stack.letter)
    if bench.has(stack.letter) or stack.pins.any(pin => held.has(pin)) { continue }
    if completed(stack, usable.without(held), bench.limit) is some(there) {
      return Move { letter: stack.letter, to, blocks: there.blocks }
    }
  }

  Move { letter: stack.letter, to: job.sittings.size, blocks: alone.blocks }
}

// An offer may give up the stack's pins, but never those in `wanted`.
pub fn offers_for(bench: Bench, stack: Stack, wanted: [Length] = []) -> List<Offer> {
  claim every offer in result { keeps_pins(offer.stack, stack, wanted) }
  claim every offer in result { keeps_to_its_terms(offer, bench, stack) }

  nearby(bench, stack, wanted).map(it => Offer { stack: it, terms: :other_length })
    + remedies(bench, stack, wanted)
}

spec fn keeps_pins(offered: Stack, waiting: Stack, wanted: [Length]) -> Bool {
  every pin in waiting.pins { offered.pins.has(pin) or not wanted.has(pin) }
}

// Its button is labelled by its terms, so it mustn't change anything that they leave out.
spec fn keeps_to_its_terms(offer: Offer, bench: Bench, waiting: Stack) -> Bool {
  is_same_length = offer.stack.length == waiting.length
  is_same_stack = is_same_length and offer.stack.pins == waiting.pins
  offer.stack.letter == waiting.letter and match offer.terms {
    :other_length => true
    :unpin => is_same_length
    :restore(blocks) => is_same_stack and every block in blocks { offer.stack.blocks.has(block) }
    :raise_limit(limit) => is_same_stack and limit > bench.limit
  }
}

// The offers for a stack that would be lost, apart from any that would take the choice back.
pub fn offers_after(refusal: Outcome, sitting: Int, stack: Stack) -> List<Offer> {
  require 0 <= sitting < refusal.effects.size

  claim if refusal.request is :choice(:strike(block), _) {
    every offer in result {
      is_to_be_struck(refusal.effects[sitting].bench, :accept(offer), block)
    }
  }

  claim if refusal.request is :choice(:limit(limit), _) {
    every offer in result {
      asked_limit(refusal.effects[sitting].bench, :accept(offer)) == limit
    }
  }

  claim if refusal.request is :choice(:pin(letter, blocks), _) and letter == stack.letter {
    every offer in result {
      every pin in stack.pins { offer.stack.pins.has(pin) or not blocks.has(pin) }
    }
  }

  bench = refusal.effects[sitting].bench
  :choice(choice, _) = refusal.request else return offers_for(bench, stack)
  wanted: List<Length> = if choice is :pin(_, blocks) { blocks } else { [] }
  offers_for(bench, stack, wanted).filter(offer => not takes_back(offer, choice))
}

// The offer of another sitting for a stack that would be lost. A new one would lack a repeat, so
// she'd have it in only some of them.
pub fn elsewhere_after(refusal: Outcome, stack: Stack) -> Move? {
  claim if result is some(move) and refusal.request is :repeat(_) {
    move.to < refusal.after.sittings.size
  }

  move = try offer_elsewhere(refusal.after, stack)
  if refusal.request is :repeat(_) and move.to == refusal.after.sittings.size { return none }
  move
}

fn takes_back(offer: Offer, choice: Choice) -> Bool {
  match offer.terms {
    :restore(blocks) => choice is :strike(block) and blocks.has(block)
    :raise_limit(_) => choice is :limit(_)
    :other_length | :unpin => false
  }
}

// Changes that would let the length be made exactly as it is.
fn remedies(bench: Bench, stack: Stack, wanted: [Length] = []) -> List<Offer> {
  claim every offer in result { keeps_pins(offer.stack, stack, wanted) }
  claim every offer in result { keeps_to_its_terms(offer, bench, stack) }

  unheld = stock.unheld(bench, stack)
  free = unheld.without(bench.struck)
  var found = List<Offer>()
  if completed(stack, unheld, bench.limit) is some(shortest) {
    // Sparing the struck blocks takes more searching, which may run out of steps.
    restored = completed(stack, unheld, bench.limit, spared: bench.struck) else shortest
    struck = restored.blocks.filter(block => bench.struck.has(block))
    if not struck.is_empty() {
      found.push(Offer { stack: restored, terms: :restore(struck) })
    }
  }

  if completed(stack, free, max_limit) is some(taller) and taller.blocks.size > bench.limit {
    found.push(Offer { stack: taller, terms: :raise_limit(Limit(taller.blocks.size)) })
  }

  loosened = unpinned(stack, wanted)
  if loosened != stack and completed(loosened, free, bench.limit) is some(freed) {
    found.push(Offer { stack: freed, terms: :unpin })
  }

  found
}

// The nearest shorter and longer lengths that aren't on the sheet yet, with the closer one first.
// They keep the stack's pins, unless no length can.
fn nearby(bench: Bench, stack: Stack, wanted: [Length] = []) -> List<Stack> {
  offers = either_side(bench, stack)
  loosened = unpinned(stack, wanted)
  if offers.is_empty() and loosened != stack { either_side(bench, loosened) } else { offers }
}

fn either_side(bench: Bench, stack: Stack) -> List<Stack> {
  claim every offer in result { offer.letter == stack.letter and offer.pins == stack.pins }

  offers = Side.all.filter_map(side => nearest(bench, stack, side))
  offers.sorted_by(offer => (offer.length - stack.length).abs())
}

type Side = shorter | longer

fn nearest(bench: Bench, stack: Stack, side: Side) -> Stack? {
  claim if result is some(found) { found.letter == stack.letter and found.pins == stack.pins }

  // If tall stacks take too many steps to search, a length that's a little further off will do.
  for limit in reverse 1..=bench.limit {
    var budget = Budget(steps_for_an_offer)
    return nearest_within(bench, stack, side, limit, edit budget) catch OutOfSteps(_) { continue }
  }

  none
}

fn nearest_within(
  bench: Bench,
  stack: Stack,
  side: Side,
  limit: Int,
  edit budget: Budget,
) -> Stack? {
  claim if succeeds and result is some(found) {
    found.letter == stack.letter and found.pins == stack.pins
  }

  completion = Completion(stack, stock.unheld(bench, stack).without(bench.struck), limit)
  var length = stack.length
  loop {
    blocks = try match side {
      :shorter => completion.below(length, edit budget)
      :longer => completion.above(length, edit budget)
    }

    length = Length(blocks.sum())
    if not bench.stacks.any(other => other.length == length) {
      return Stack { ..stack, length, blocks }
    }
  }
}

fn completed(stack: Stack, supply: Supply, limit: Int, spared: [Length] = []) -> Stack? {
  var budget = Budget(steps_for_an_offer)
  found = Completion(stack, supply, limit).exact(edit budget, spared) catch OutOfSteps(_) { none }
  Stack { ..stack, blocks: try found }
}

fn unpinned(stack: Stack, wanted: [Length]) -> Stack {
  Stack { ..stack, pins: stack.pins.filter(pin => wanted.has(pin)) }
}
