// What a refused choice would have cost.
import ./bench { Bench }
import ./choice { Choice }
import ./length { Length }
import ./meaning { is_as_asked, is_real, loses_only }
import ./stack { Stack }

pub type Loss = whole_sheet | pins(Stack, List<Length>) | stack(Stack) | strikes(List<Length>)

// What one sitting would become, and what it would lose that she didn't ask to give up.
pub data Effect { bench: Bench, losses: List<Loss> = [] }

pub fn losses_from(bench: Bench, choice: Choice, outcome: Bench) -> List<Loss> {
  proved require is_as_asked(bench, choice, outcome.draft())
  claim loses_only(result, bench, choice, outcome)
  claim every loss in result { is_real(loss, bench, choice, outcome) }

  var found = List<Loss>()
  forgotten = bench.struck.filter(block => not outcome.struck.has(block))
  if choice is :use_box(_) and not forgotten.is_empty() { found.push(:strikes(forgotten)) }

  if outcome.box.unit != bench.box.unit and not bench.stacks.is_empty() {
    found.push(:whole_sheet)
    return found
  }

  for at, before in bench.stacks {
    invariant every was in bench.stacks[..at] {
      meaning.removes(choice, was.letter)
        or any now in outcome.stacks { meaning.survives(was, choice, now, found) }
    }

    after = outcome.stack(before.letter) else continue
    spec kept = after
    is_offered = choice is :accept(offer) and offer.stack.letter == before.letter
    lost_pins = before.pins.filter(pin => not after.pins.has(pin))
    if not (lost_pins.is_empty() or is_offered or choice is :unpin(_, _)) {
      found.push(:pins(before, lost_pins))
    }

    if (before.is_built() or is_offered) and not after.is_built() { found.push(:stack(after)) }

    // Whatever this stack loses has now been listed.
    prove meaning.survives(before, choice, kept, found)
  }

  found
}
