// Repeating a stack in every sitting, in the very same blocks.
import ./arrange { arranged }
import ./bench { Bench, Draft }
import ./choice { Choice, with_blocks_from }
import ./job { Job }
import ./losses { Loss }
import ./meaning
import ./request { Effect }
import ./stack { Letter, Stack, max_stacks }

pub fn effects_of_repeat(job: Job, letter: Letter) -> List<Effect> {
  claim meaning.is_carried_out(job, :repeat(letter), result)

  home = job.sitting_of(letter) else panic("no such stack")
  original = job.sittings[home].stack(letter) else panic("no such stack")
  if not original.is_built() { panic("a waiting length has no blocks to repeat") }
  letters = free_letters(job)
  List.filled_by(job.sittings.size, at => {
    bench = job.sittings[at]
    if at == home { return with_original(bench, pinned_copy(original, letter)) }
    next = letters.get(if at < home { at } else { at - 1 }) else panic("the sheet is full")
    with_repeat(bench, pinned_copy(original, next))
  })
}

pub fn free_letters(job: Job) -> List<Letter> {
  List.filled_by(max_stacks, at => Letter(at)).filter(letter => job.sitting_of(letter) is none)
}

fn pinned_copy(stack: Stack, letter: Letter) -> Stack {
  Stack { letter, length: stack.length, blocks: stack.blocks, pins: stack.blocks }
}

fn with_original(bench: Bench, pinned: Stack) -> Effect {
  claim meaning.has_only_replaced(bench, pinned, result)

  stacks = bench.stacks.map(stack => if stack.letter == pinned.letter { pinned } else { stack })
  after = Bench.from_draft(Draft { ..bench.draft(), stacks }) else panic("a pin broke a rule")
  Effect { bench: after }
}

// The repeat takes its blocks from whichever stacks have them. If none does, the stacks are left
// just as they are, as she may be halfway through building them.
fn with_repeat(bench: Bench, repeat: Stack) -> Effect {
  claim meaning.has_made_way(bench, repeat, result)

  var others = copy bench.stacks
  if others.any(stack => repeat.blocks.any(block => stack.holds(block))) {
    others = others.map(it => Stack { ..it, pins: it.pins.filter(pin => not repeat.holds(pin)) })
    found = arranged(Draft { ..bench.draft(), stacks: others + [repeat] })
    others = with_blocks_from(found, others)
  }

  after = Bench.from_draft(Draft { ..bench.draft(), stacks: others + [repeat] })
    else panic("the search broke a rule")

  var losses = List<Loss>()
  spec pinning = Choice.pin(repeat.letter, repeat.blocks)
  for at, was in bench.stacks {
    invariant every i in 0..at {
      meaning.survives(bench.stacks[i], pinning, others[i], losses)
    }

    invariant every loss in losses { meaning.is_real(loss, bench, pinning, after) }

    lost_pins = was.pins.filter(pin => repeat.holds(pin))
    if not lost_pins.is_empty() { losses.push(:pins(was, lost_pins)) }
    if was.is_built() and not others[at].is_built() { losses.push(:stack(others[at])) }
  }

  Effect { bench: after, losses }
}
