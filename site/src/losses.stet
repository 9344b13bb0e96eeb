// What a choice, a move or a repeat would cost her. Any loss gets it refused.
import ./bench { Bench }
import ./choice { Choice }
import ./length { Length }
import ./meaning { is_as_asked, is_real, loses_only }
import ./stack { Stack }

pub type Loss = whole_sheet | pins(Stack, List<Length>) | stack(Stack) | strikes(List<Length>)

// What one sitting would become, and what it would lose that she didn't ask to give up.
pub data Effect { bench: Bench, losses: List<Loss> = [] }

// What a choice costs one sitting.
pub fn losses_from(before: Bench, choice: Choice, after: Bench) -> List<Loss> {
  proved require is_as_asked(before, choice, after.draft())
  claim loses_only(result, before, choice, after)
  claim every loss in result { is_real(loss, before, choice, after) }

  var found = List<Loss>()
  forgotten = before.struck.filter(block => not after.struck.has(block))
  if choice is :use_box(_) and not forgotten.is_empty() { found.push(:strikes(forgotten)) }

  if after.box.unit != before.box.unit and not before.stacks.is_empty() {
    found.push(:whole_sheet)
    return found
  }

  for at, was in before.stacks {
    invariant every earlier in before.stacks[..at] {
      meaning.removes(choice, earlier.letter)
        or any now in after.stacks { meaning.survives(earlier, choice, now, found) }
    }

    now = after.stack(was.letter) else continue
    spec kept = now
    found.append(losses_of(was, now, choice))

    // Whatever this stack loses has now been listed.
    prove meaning.survives(was, choice, kept, found)
  }

  found
}

// The pins that one stack has lost, and then the stack itself if it no longer stands. Pins that she
// gives up by a choice aren't lost, and an offer owes her a stack even if the length was waiting.
pub fn losses_of(was: Stack, now: Stack, choice: read Choice? = none) -> List<Loss> {
  is_offered = choice is some(:accept(offer)) and offer.stack.letter == was.letter
  gives_up_pins = is_offered or choice is some(:unpin(_, _))
  lost_pins = was.pins.filter(pin => not now.pins.has(pin))
  var found = List<Loss>()
  if not lost_pins.is_empty() and not gives_up_pins { found.push(:pins(was, lost_pins)) }
  if (was.is_built() or is_offered) and not now.is_built() { found.push(:stack(now)) }
  found
}
