// Repeating a stack in every sitting, in the very same blocks.
import ./arrange { arranged }
import ./bench { Bench, Draft }
import ./choice { Choice, with_blocks_from }
import ./job { Job }
import ./losses { Effect, Loss, losses_of }
import ./meaning
import ./stack { Letter, Stack, max_stacks }

pub fn effects_of_repeat(job: Job, letter: Letter) -> List<Effect> {
  claim meaning.is_carried_out(job, :repeat(letter), result)

  original = job.stack(letter) else panic("no such stack")
  if not original.is_built() { panic("a waiting length has no blocks to repeat") }
  letters = free_letters(job)
  List.filled_by(job.sittings.size, at => {
    effect_on(job.sittings[at], original, letters.get(letters_needed(job.sittings[..at], original)))
  })
}

fn effect_on(bench: Bench, original: Stack, next_letter: Letter?) -> Effect {
  claim meaning.has_taken_the_repeat(bench, original, result)

  if not lacks(bench, original) { return with_match_pinned(bench, original) }
  with_repeat(bench, pinned_copy(original, next_letter else panic("the sheet is full")))
}

pub fn letters_needed(sittings: [Bench], original: Stack) -> Int {
  sittings.count(bench => lacks(bench, original))
}

fn lacks(bench: Bench, original: Stack) -> Bool {
  not bench.stacks.any(stack => stack.matches(original))
}

pub fn free_letters(job: Job) -> List<Letter> {
  List.filled_by(max_stacks, at => Letter(at)).filter(letter => job.sitting_of(letter) is none)
}

fn pinned_copy(stack: Stack, letter: Letter) -> Stack {
  Stack { letter, length: stack.length, blocks: stack.blocks, pins: stack.blocks }
}

// Pins are listed in the order that she made them, so a stack that has them all is left alone.
fn with_match_pinned(bench: Bench, original: Stack) -> Effect {
  claim meaning.has_only_pinned(bench, original, result)

  stacks = bench.stacks.map(stack => {
    is_to_pin = stack.matches(original) and not stack.is_all_pinned()
    if is_to_pin { Stack { ..stack, pins: stack.blocks } } else { stack }
  })

  after = Bench.from_draft(Draft { ..bench.draft(), stacks }) else panic("a pin broke a rule")
  Effect { bench: after }
}

// The repeat takes its blocks from whichever stacks have them. If none does, the stacks are left
// just as they are, as she may be halfway through building them.
fn with_repeat(bench: Bench, repeat: Stack) -> Effect {
  claim meaning.has_made_way(bench, repeat, result)

  var others = copy bench.stacks
  if others.any(stack => repeat.blocks.any(block => stack.holds(block))) {
    others = others.map(it => Stack { ..it, pins: it.pins.filter(pin => not repeat.holds(pin)) })
    found = arranged(Draft { ..bench.draft(), stacks: others + [repeat] })
    others = with_blocks_from(found, others)
  }

  after = Bench.from_draft(Draft { ..bench.draft(), stacks: others + [repeat] })
    else panic("the search broke a rule")

  var losses = List<Loss>()
  spec pinning = Choice.pin(repeat.letter, repeat.blocks)
  for at, was in bench.stacks {
    invariant every i in 0..at {
      meaning.survives(bench.stacks[i], pinning, others[i], losses)
    }

    invariant every loss in losses { meaning.is_real(loss, bench, pinning, after) }

    losses.append(losses_of(was, others[at]))
  }

  Effect { bench: after, losses }
}
