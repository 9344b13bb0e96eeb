// What she can rely on, in plainer terms than meaning.stet's. Each rule follows from an Outcome's
// claims, and `choose` and `insist` leave the job either as it was or as an Outcome's `after`.
// Nothing here runs, and nothing imports it, but `stet prove` proves it with the rest.
import ./bench { Bench }
import ./choice { Offer }
import ./length { Length }
import ./meaning { is_in, restores }
import ./request { Outcome }
import ./stack { Letter, Stack }

// Once an offer is accepted, its stack is built.
pub proof fn an_accepted_offer_is_built(outcome: Outcome, offer: Offer, shown: Int) {
  require outcome.request == :choice(:accept(offer), shown) and not outcome.is_refused()

  claim every bench in outcome.after.sittings { is_not_waiting(bench, offer.stack.letter) }

  prove every at in 0..outcome.effects.size {
    is_not_waiting(outcome.effects[at].bench, offer.stack.letter)
  }
}

spec fn is_not_waiting(bench: Bench, letter: Letter) -> Bool {
  every stack in bench.stacks { stack.letter != letter or stack.blocks.size > 0 }
}

pub proof fn a_strike_or_a_limit_reaches_every_sitting(outcome: Outcome) {
  claim if outcome.request is :choice(:strike(block), _) {
    every bench in outcome.after.sittings { bench.struck.has(block) }
  }

  claim if outcome.request is :choice(:limit(limit), _) {
    every bench in outcome.after.sittings { bench.limit == limit }
  }
}

// Unless she goes ahead with a refused change of the box, a block stays struck until it's put back.
pub proof fn a_block_stays_struck(outcome: Outcome, block: Length) {
  require outcome.before.sittings[0].struck.has(block) and not outcome.is_refused()

  claim outcome.after.sittings[0].struck.has(block)
    or (outcome.request is :choice(choice, _) and restores(choice, block))
}

// Even if she goes ahead anyway, a length leaves its sitting only if she moves it, removes it or
// clears the sheet. A job has each letter once, so it's in no other sitting either.
pub proof fn a_length_stays_in_its_sitting(outcome: Outcome, sitting: Int, letter: Letter) {
  require 0 <= sitting < outcome.before.sittings.size
  require is_in(outcome.before.sittings[sitting], letter)

  claim is_in(outcome.effects[sitting].bench, letter) or match outcome.request {
    :move(move) => move.letter == letter
    :repeat(_) => false
    :choice(choice, _) =>
      meaning.removes(choice, letter) or outcome.effects[sitting].losses.has(:whole_sheet)
  }
}

// Even if she goes ahead anyway, no sitting is left without the stack that she repeated, or has it
// in other blocks.
pub proof fn every_sitting_has_the_repeat(outcome: Outcome, home: Bench, seen: Stack) {
  require outcome.before.sittings.has(home) and home.stacks.has(seen)
  require outcome.request == :repeat(seen.letter)

  claim every bench in outcome.after.sittings { has_it_pinned(bench, seen) }

  prove every at in 0..outcome.effects.size { has_it_pinned(outcome.effects[at].bench, seen) } by {
    a_sitting_has_the_repeat(outcome, home, seen, at)
  }
}

spec fn has_it_pinned(bench: Bench, seen: Stack) -> Bool {
  any stack in bench.stacks {
    meaning.is_alike(stack, seen) and meaning.is_pinned_whole(stack)
  }
}

proof fn a_sitting_has_the_repeat(outcome: Outcome, home: Bench, seen: Stack, at: Int) {
  require outcome.before.sittings.has(home) and home.stacks.has(seen)
  require outcome.request == :repeat(seen.letter) and 0 <= at < outcome.effects.size
  claim has_it_pinned(outcome.effects[at].bench, seen)

  prove meaning.has_taken_the_repeat(outcome.before.sittings[at], seen, outcome.effects[at])
}

// A sitting that has the stack already gains nothing and loses nothing, and no block in it moves.
pub proof fn a_repeat_spares_a_sitting_that_has_it(
  outcome: Outcome,
  home: Bench,
  seen: Stack,
  at: Int,
) {
  require outcome.before.sittings.has(home) and home.stacks.has(seen)
  require outcome.request == :repeat(seen.letter)
  require 0 <= at < outcome.before.sittings.size
  require any stack in outcome.before.sittings[at].stacks { meaning.is_alike(stack, seen) }

  spec were = outcome.before.sittings[at].stacks
  spec are = outcome.effects[at].bench.stacks
  claim outcome.effects[at].losses.size == 0 and are.size == were.size
  claim every i in 0..were.size {
    are[i].letter == were[i].letter and are[i].blocks == were[i].blocks
  }
}

// A repeat doesn't add or remove a sitting, move a length or change a total.
pub proof fn a_repeat_keeps_every_length_in_place(outcome: Outcome, sitting: Int, was: Stack) {
  require outcome.request is :repeat(_)
  require 0 <= sitting < outcome.before.sittings.size
  require outcome.before.sittings[sitting].stacks.has(was)

  claim outcome.after.sittings.size == outcome.before.sittings.size
  claim any now in outcome.after.sittings[sitting].stacks {
    now.letter == was.letter and now.length == was.length
  }

  prove every at in 0..outcome.effects.size { outcome.effects[at].bench.stacks.size > 0 }
  prove outcome.after.sittings == outcome.effects.map(effect => effect.bench)
}

// Repeating a stack again at once isn't refused, and changes nothing.
pub proof fn a_second_repeat_changes_nothing(first: Outcome, second: Outcome) {
  require first.request is :repeat(_)
  require second.request == first.request and second.before == first.after

  claim not second.is_refused() and second.after == second.before

  prove every at in 0..second.effects.size {
    meaning.is_untouched(second.before.sittings[at], second.effects[at])
  } by {
    a_second_repeat_leaves_a_sitting(first, second, at)
  }
}

proof fn a_second_repeat_leaves_a_sitting(first: Outcome, second: Outcome, at: Int) {
  require first.request is :repeat(_) and 0 <= at < second.effects.size
  require second.request == first.request and second.before == first.after
  claim meaning.is_untouched(second.before.sittings[at], second.effects[at])

  :repeat(letter) = first.request else return
  home = first.before.sitting_of(letter) else return
  seen = first.before.sittings[home].stack(letter) else return
  every_sitting_has_the_repeat(first, first.before.sittings[home], seen)
  a_repeat_keeps_every_length_in_place(first, home, seen)

  // The original still has the same blocks, so the second repeat finds the first one's stacks.
  a_repeat_spares_a_sitting_that_has_it(first, first.before.sittings[home], seen, home)
  prove second.before.sittings[home] == first.effects[home].bench
  seen_again = second.before.sittings[home].stack(letter) else return
  prove meaning.is_alike(seen_again, seen) and seen_again.blocks.size > 0

  // No block is in a sitting twice, so only one of its stacks has those.
  bench = second.before.sittings[at]
  prove meaning.has_taken_the_repeat(bench, seen_again, second.effects[at])
  prove has_it_pinned(bench, seen_again)
  prove every stack in bench.stacks {
    not meaning.is_alike(stack, seen_again) or meaning.is_pinned_whole(stack)
  }
}
