// What each choice, move, repeat and plan has to do, for any claim that needs to say so. This
// settles all of the next job but what's the search's to pick. It calls none of the code that makes
// a choice, so that a slip there can't be here too. Keep them apart, however alike they look.
import ./bench { Bench, Draft }
import ./choice { Choice }
import ./job { Job }
import ./length { Length }
import ./losses { Effect, Loss }
import ./moves { Move }
import ./request { Request }
import ./stack { Letter, Stack }

// Each sitting has had its part of the request, and one that has no part is exactly as it was.
pub spec fn is_carried_out(before: Job, request: Request, effects: [Effect]) -> Bool {
  match request {
    :choice(choice, shown) => effects.size == before.sittings.size and every at in 0..effects.size {
      was = before.sittings[at]
      match asked_of(was, at == shown, choice) {
        some(part) => follows(was, part, effects[at])
        none => is_untouched(was, effects[at])
      }
    }
    :move(move) => is_moved(before, move, effects)
    :repeat(letter) => is_repeated(before, letter, effects)
  }
}

// The length leaves its sitting for another, which may be the new one that comes last.
spec fn is_moved(before: Job, move: Move, effects: [Effect]) -> Bool {
  count = before.sittings.size
  effects.size == count + 1
    and move.to <= count
    and (every at in 0..count {
      was = before.sittings[at]
      if at == move.to {
        not is_in(was, move.letter) and has_arrived(before, move, was, effects[at])
      } else if is_in(was, move.letter) {
        follows(was, :remove(move.letter), effects[at])
      } else {
        is_untouched(was, effects[at])
      }
    })
    and any blank: Bench {
      is_new_sitting(before, blank)
        and if move.to == count {
          has_arrived(before, move, blank, effects[count])
        } else {
          is_untouched(blank, effects[count])
        }
    }
}

pub spec fn is_new_sitting(job: Job, bench: Bench) -> Bool {
  bench.stacks.size == 0 and has_the_same_box(bench, job.sittings[0])
}

pub spec fn has_the_same_box(one: Bench, other: Bench) -> Bool {
  one.box == other.box and one.struck == other.struck and one.limit == other.limit
}

spec fn has_arrived(before: Job, move: Move, was: Bench, effect: Effect) -> Bool {
  any bench in before.sittings {
    any stack in bench.stacks {
      arrival = if move.blocks.size == 0 { stack } else { Stack { ..stack, blocks: move.blocks } }
      stack.letter == move.letter and has_received(was, arrival, effect)
    }
  }
}

// The stacks and pins that were there lose nothing. Whatever the arrival loses is listed, and
// nothing else is.
pub spec fn has_received(was: Bench, arrival: Stack, effect: Effect) -> Bool {
  (stacks, listed) = (effect.bench.stacks, effect.losses)
  if stacks.size != was.stacks.size + 1 { return false }

  now = stacks[was.stacks.size]
  has_fallen = arrival.blocks.size > 0 and now.blocks.size == 0
  has_the_same_box(effect.bench, was)
    and (every i in 0..was.stacks.size { loses_nothing(was.stacks[i], stacks[i]) })
    and now.letter == arrival.letter
    and now.length == arrival.length
    and (every pin in now.pins { arrival.pins.has(pin) })
    and (not has_fallen or listed.has(:stack(now)))
    and (every pin in arrival.pins {
      now.pins.has(pin) or any loss in listed { loss is :pins(_, pins) and pins.has(pin) }
    })
    and every loss in listed {
      match loss {
        :stack(stack) => stack == now and has_fallen
        :pins(stack, pins) => stack == arrival
          and pins.size > 0
          and every pin in pins { arrival.pins.has(pin) and not now.pins.has(pin) }
        else => false
      }
    }
}

pub spec fn loses_nothing(was: Stack, now: Stack) -> Bool {
  now.letter == was.letter
    and now.length == was.length
    and now.pins == was.pins
    and (now.blocks.size > 0 or was.blocks.size == 0)
}

// A built stack is pinned whole wherever it stands already, which includes its own sitting. Each
// other sitting gains one that differs only in its letter.
spec fn is_repeated(before: Job, letter: Letter, effects: [Effect]) -> Bool {
  effects.size == before.sittings.size and any home in 0..effects.size {
    any seen in before.sittings[home].stacks {
      seen.letter == letter and seen.blocks.size > 0 and every at in 0..effects.size {
        has_taken_the_repeat(before.sittings[at], seen, effects[at])
      }
    }
  }
}

pub spec fn has_taken_the_repeat(was: Bench, seen: Stack, effect: Effect) -> Bool {
  has_it = any stack in was.stacks { is_alike(stack, seen) }
  if has_it { return has_only_pinned(was, seen, effect) }
  any letter: Letter {
    has_made_way(
      was,
      Stack { letter, length: seen.length, blocks: seen.blocks, pins: seen.blocks },
      effect,
    )
  }
}

// They're the same length in exactly the same blocks, in whatever order those are listed.
pub spec fn is_alike(one: Stack, other: Stack) -> Bool {
  one.length == other.length
    and (every block in one.blocks { other.blocks.has(block) })
    and every block in other.blocks { one.blocks.has(block) }
}

pub spec fn is_pinned_whole(stack: Stack) -> Bool {
  every block in stack.blocks { stack.pins.has(block) }
}

pub spec fn has_only_pinned(was: Bench, seen: Stack, effect: Effect) -> Bool {
  has_the_same_box(effect.bench, was)
    and effect.losses.size == 0
    and effect.bench.stacks.size == was.stacks.size
    and every i in 0..was.stacks.size {
      stack = was.stacks[i]
      is_to_pin = is_alike(stack, seen) and not is_pinned_whole(stack)
      effect.bench.stacks[i]
        == if is_to_pin { Stack { ..stack, pins: stack.blocks } } else { stack }
    }
}

// The repeat comes last, and takes its blocks as a pin would. If they were free, nothing else
// changes. Whatever the others lose is listed, and nothing else is.
pub spec fn has_made_way(was: Bench, repeat: Stack, effect: Effect) -> Bool {
  (stacks, listed) = (effect.bench.stacks, effect.losses)
  if stacks.size != was.stacks.size + 1 { return false }

  pinning = Choice.pin(repeat.letter, repeat.blocks)
  were_free = every stack in was.stacks {
    every block in repeat.blocks { not stack.holds(block) }
  }

  has_the_same_box(effect.bench, was)
    and stacks[was.stacks.size] == repeat
    and (every i in 0..was.stacks.size {
      survives(was.stacks[i], pinning, stacks[i], listed)
        and (every pin in stacks[i].pins { was.stacks[i].pins.has(pin) })
        and (every pin in was.stacks[i].pins { stacks[i].pins.has(pin) or repeat.holds(pin) })
        and (stacks[i] == was.stacks[i] or not were_free)
    })
    and every loss in listed { is_real(loss, was, pinning, effect.bench) }
}

// The job has the same lengths and pins, and every stack that stood still stands. Built stacks with
// pins are together just if they were, and their sittings keep their order.
pub spec fn is_regrouped(before: Job, after: Job) -> Bool {
  (were, are) = (stacks_of(before), stacks_of(after))
  has_the_same_box(after.sittings[0], before.sittings[0])
    and are.size == were.size
    and (every was in were {
      any now in are { loses_nothing(was, now) }
    })
    and every one in were {
      every other in were {
        not (is_built_and_pinned(one) and is_built_and_pinned(other))
          or is_earlier(before, one.letter, other.letter)
            == is_earlier(after, one.letter, other.letter)
      }
    }
}

spec fn stacks_of(job: Job) -> [Stack] { job.sittings.flat_map(bench => bench.stacks) }

spec fn is_built_and_pinned(stack: Stack) -> Bool { stack.blocks.size > 0 and stack.pins.size > 0 }

pub spec fn is_earlier(job: Job, one: Letter, other: Letter) -> Bool {
  any j in 0..job.sittings.size {
    is_in(job.sittings[j], other) and any i in 0..j { is_in(job.sittings[i], one) }
  }
}

// It has fewer lengths waiting, or else fewer sittings, or else fewer blocks.
pub spec fn is_better(one: Job, other: Job) -> Bool {
  if waiting_in(one) != waiting_in(other) { return waiting_in(one) < waiting_in(other) }
  if one.sittings.size != other.sittings.size { return one.sittings.size < other.sittings.size }
  blocks_in(one) < blocks_in(other)
}

pub spec fn waiting_in(job: Job) -> Int { stacks_of(job).count(stack => stack.blocks.size == 0) }

pub spec fn blocks_in(job: Job) -> Int { stacks_of(job).sum(stack => stack.blocks.size) }

// Strikes, the limit, the box and clearing reach every sitting, even as the terms of an offer.
pub spec fn asked_of(sitting: Bench, is_shown: Bool, choice: Choice) -> Choice? {
  is_involved = match choice {
    :add(_) => is_shown
    :remove(letter) | :resize(letter, _) | :pin(letter, _) | :unpin(letter, _) =>
      is_in(sitting, letter)
    :accept(offer) => is_in(sitting, offer.stack.letter)
    else => true
  }

  if is_involved { return choice }
  if choice is :accept(offer) and offer.terms is :restore(blocks) { return :restore(blocks) }
  if choice is :accept(offer) and offer.terms is :raise_limit(limit) { return :limit(limit) }
  none
}

pub spec fn is_in(sitting: Bench, letter: Letter) -> Bool {
  any stack in sitting.stacks { stack.letter == letter }
}

pub spec fn is_untouched(was: Bench, effect: Effect) -> Bool {
  effect.bench == was and effect.losses.size == 0
}

pub spec fn follows(was: Bench, choice: Choice, effect: Effect) -> Bool {
  is_as_asked(was, choice, effect.bench.draft())
    and loses_only(effect.losses, was, choice, effect.bench)
    and every loss in effect.losses { is_real(loss, was, choice, effect.bench) }
}

// An emptied sitting goes, unless it's the only one, and the rest keep their order.
pub spec fn keeps_the_sittings(benches: [Bench], after: Job) -> Bool {
  occupied = benches.filter(bench => bench.stacks.size > 0)
  if occupied.size > 0 { return after.sittings == occupied }
  benches.size > 0 and after.sittings.size == 1 and after.sittings[0] == benches[0]
}

// The choice has been made, and nothing else has changed.
pub spec fn is_as_asked(before: Bench, choice: Choice, after: Draft) -> Bool {
  has_asked_box_and_limit(before, choice, after)
    and has_asked_strikes(before, choice, after)
    and has_asked_lengths(before, choice, after.stacks)
    and has_asked_pins(before, choice, after)
}

spec fn changes_the_unit(before: Bench, choice: Choice) -> Bool {
  choice is :use_box(box) and box.unit != before.box.unit
}

pub spec fn has_asked_box_and_limit(before: Bench, choice: Choice, after: Draft) -> Bool {
  asked_box = if choice is :use_box(box) { box } else { before.box }
  after.box == asked_box and after.limit == asked_limit(before, choice)
}

pub spec fn asked_limit(before: Bench, choice: Choice) -> Int {
  match choice {
    :limit(limit) => limit
    :accept(offer) => if offer.terms is :raise_limit(limit) { limit } else { before.limit }
    else => before.limit
  }
}

pub spec fn has_asked_strikes(before: Bench, choice: Choice, after: Draft) -> Bool {
  every block: Length {
    after.struck.has(block) == is_to_be_struck(before, choice, block)
  }
}

pub spec fn is_to_be_struck(before: Bench, choice: Choice, block: Length) -> Bool {
  was_struck = before.struck.has(block)
  match choice {
    :strike(named) => was_struck or block == named
    :restore(named) => was_struck and not named.has(block)
    :accept(offer) => was_struck and not (offer.terms is :restore(named) and named.has(block))
    :use_box(box) => was_struck and box.has(block) and not changes_the_unit(before, choice)
    else => was_struck
  }
}

pub spec fn has_asked_lengths(before: Bench, choice: Choice, after: [Stack]) -> Bool {
  kept = kept_stacks(before, choice)
  added: [Length] = if choice is :add(lengths) { lengths } else { [] }
  after.size == kept.size + added.size
    and (every i in 0..kept.size {
      after[i].letter == kept[i].letter and after[i].length == asked_length(kept[i], choice)
    })
    and every i in 0..added.size { after[kept.size + i].length == added[i] }
}

spec fn kept_stacks(before: Bench, choice: Choice) -> [Stack] {
  if choice is :clear or changes_the_unit(before, choice) { return [] }
  if choice is :remove(letter) { return before.stacks.filter(stack => stack.letter != letter) }
  before.stacks
}

spec fn asked_length(stack: Stack, choice: Choice) -> Length {
  match choice {
    :resize(letter, length) if letter == stack.letter => length
    :accept(offer) if offer.stack.letter == stack.letter => offer.stack.length
    else => stack.length
  }
}

// A block that's struck out, or that isn't in the box, is never pinned.
pub spec fn has_asked_pins(before: Bench, choice: Choice, after: Draft) -> Bool {
  every stack in after.stacks {
    every block: Length {
      is_at_hand = after.box.has(block) and not after.struck.has(block)
      stack.pins.has(block) == (is_at_hand and is_to_be_pinned(before, choice, stack.letter, block))
    }
  }
}

spec fn is_to_be_pinned(before: Bench, choice: Choice, letter: Letter, block: Length) -> Bool {
  was_pinned = any stack in before.stacks { stack.letter == letter and stack.pins.has(block) }
  match choice {
    :pin(named, blocks) if blocks.has(block) => named == letter
    :unpin(named, blocks) if blocks.has(block) => was_pinned and named != letter
    :accept(offer) if offer.stack.letter == letter => offer.stack.pins.has(block)
    else => was_pinned
  }
}

// Every length, standing stack, pin and strike is still there, unless the choice gives it up or
// it's listed.
pub spec fn loses_only(listed: [Loss], before: Bench, choice: Choice, after: Bench) -> Bool {
  keeps_stacks = listed.has(:whole_sheet) or every was in before.stacks {
    removes(choice, was.letter) or any now in after.stacks { survives(was, choice, now, listed) }
  }

  keeps_stacks and every block in before.struck {
    after.struck.has(block)
      or restores(choice, block)
      or any loss in listed { loss is :strikes(blocks) and blocks.has(block) }
  }
}

pub spec fn survives(was: Stack, choice: Choice, now: Stack, listed: [Loss]) -> Bool {
  now.letter == was.letter
    and now.length == asked_length(was, choice)
    and (now.blocks.size > 0 or not is_to_stand(was, choice) or listed.has(:stack(now)))
    and every pin in was.pins {
      now.pins.has(pin) or unpins(choice, was.letter, pin) or any loss in listed {
        loss is :pins(stack, pins) and stack == was and pins.has(pin)
      }
    }
}

// It would be lost, and she didn't ask for that.
pub spec fn is_real(loss: Loss, before: Bench, choice: Choice, after: Bench) -> Bool {
  match loss {
    :whole_sheet =>
      changes_the_unit(before, choice) and before.stacks.size > 0 and after.stacks.size == 0
    :pins(was, pins) => before.stacks.has(was) and pins.size > 0 and any now in after.stacks {
      now.letter == was.letter and every pin in pins {
        was.pins.has(pin) and not now.pins.has(pin) and not unpins(choice, was.letter, pin)
      }
    }
    :stack(now) => after.stacks.has(now)
      and now.blocks.size == 0
      and any was in before.stacks { was.letter == now.letter and is_to_stand(was, choice) }
    :strikes(blocks) => blocks.size > 0 and every block in blocks {
      before.struck.has(block) and not after.struck.has(block) and not restores(choice, block)
    }
  }
}

pub spec fn removes(choice: Choice, letter: Letter) -> Bool {
  choice is :clear or choice == :remove(letter)
}

pub spec fn restores(choice: Choice, block: Length) -> Bool {
  match choice {
    :restore(blocks) => blocks.has(block)
    :accept(offer) => offer.terms is :restore(blocks) and blocks.has(block)
    else => false
  }
}

spec fn unpins(choice: Choice, letter: Letter, block: Length) -> Bool {
  match choice {
    :unpin(named, blocks) => named == letter and blocks.has(block)
    :accept(offer) => offer.stack.letter == letter and not offer.stack.pins.has(block)
    else => false
  }
}

spec fn is_to_stand(was: Stack, choice: Choice) -> Bool {
  was.blocks.size > 0 or (choice is :accept(offer) and offer.stack.letter == was.letter)
}
