// Rearranges the stacks after a choice. This only proposes them, and Bench.from_draft decides.
import ./bench { Draft }
import ./budget { Budget, OutOfSteps }
import ./sharing
import ./stack { Letter, Stack }
import ./stock

// The lengths that need building share these steps, though each gets at least a quick try.
const steps_to_fit = 4_000_000
const steps_to_economize = 600_000
const steps_for_a_quick_try = 100_000

// Rebuilds the stacks that a choice broke, builds the waiting lengths, and then saves blocks. A
// search that rearranges the others can run out, so the last two passes go back to what it left.
pub fn arranged(take draft: Draft, steps: Int = steps_to_fit) -> List<Stack> {
  broken = draft.stacks.filter(stack => is_broken(draft, stack)).map(stack => stack.letter)
  waiting = draft.stacks.filter(stack => not stack.is_built()).map(stack => stack.letter)
  for edit stack in draft.stacks {
    if broken.has(stack.letter) { stack.blocks.clear() }

    // An offer may have built it since, and a second try would then set it against itself.
    stack.is_undecided = false
  }

  // A stack that was standing comes before a length that was only waiting.
  build_in_turn(edit draft, broken + waiting, steps)
  shorten_each(edit draft)
  if economize(edit draft, built(draft), steps_to_economize) { shorten_each(edit draft) }
  retry_undecided(edit draft, min(steps, steps_for_a_quick_try))
  filled_in(draft, first: broken)
}

// Each length may use half of the steps that are left.
fn build_in_turn(edit draft: Draft, letters: [Letter], steps: Int) {
  var steps_left = steps
  for letter in letters {
    allowance = max(steps_left / 2, min(steps, steps_for_a_quick_try))
    var budget = Budget(allowance)
    build(edit draft, letter, edit budget)
    steps_left -= allowance - budget.steps_left
  }
}

// The stacks have changed since the search gave up on these, so a quick try may now settle them.
// Unlike `filled_in`, it can move other stacks to make room, or show that no arrangement has any,
// which turns "No stack found" into "Can't be made".
fn retry_undecided(edit draft: Draft, steps: Int) {
  for stack in draft.stacks.filter(it => it.is_undecided) {
    var budget = Budget(steps)
    build(edit draft, stack.letter, edit budget)
  }
}

// Builds each waiting length that the free blocks make, and moves no stack. That's a far smaller
// search, so it can have the steps not to miss one. It frees nothing, so one pass will do.
pub fn filled_in(take draft: Draft, first: [Letter] = []) -> List<Stack> {
  waiting = draft.stacks.filter(stack => not stack.is_built())
  for stack in waiting.sorted_by(it => not first.has(it.letter)) {
    group = [Stack { ..stack, is_undecided: false }]
    free = stock.free(draft, group)
    var budget = free.ample_budget(steps_if_measured: steps_for_a_quick_try)

    // If that runs out, the sizes are irregular, and trying the rest could take minutes.
    fitted = sharing.fit(group, free, draft.limit, edit budget) catch OutOfSteps(_) { break }
    if fitted is some([made]) { draft.put(made) }
  }

  draft.stacks
}

// Adds a length from another sitting. The stacks and pins that are already here come first, so it
// keeps only the pins that they can spare, and waits if they leave it no room.
pub fn arranged_with(take draft: Draft, arrival: Stack) -> List<Stack> {
  var guest = Stack { letter: arrival.letter, length: arrival.length }
  for pin in arrival.pins {
    pinned = Stack { ..guest, pins: guest.pins + [pin] }
    var budget = Budget(max(steps_to_fit / arrival.pins.size, steps_for_a_quick_try))
    draft.stacks = making_way(draft, pinned, edit budget) else continue
    guest = pinned
  }

  is_free = not arrival.blocks.any(block => draft.stacks.any(stack => stack.holds(block)))
  if is_free { guest.blocks = arrival.blocks }
  draft.stacks.push(guest)

  // A stack that was standing comes before a length that's only waiting here.
  var budget = Budget(steps_to_fit / 2)
  if not is_free { build(edit draft, guest.letter, edit budget) }
  arranged(draft)
}

// The stacks once they've given up the guest's pins, if none is lost by that and no pin is either.
fn making_way(take draft: Draft, guest: Stack, edit budget: Budget) -> List<Stack>? {
  holder = draft.stacks.first_where(stack => guest.pins.any(pin => stack.holds(pin)))
    else return draft.stacks
  if guest.pins.any(pin => holder.pins.has(pin)) { return none }

  standing = built(draft).size
  draft.put(Stack { ..holder, blocks: [] })
  draft.stacks.push(guest)
  build(edit draft, holder.letter, edit budget)
  _ = draft.stacks.pop()
  if built(draft).size == standing { draft.stacks } else { none }
}

fn built(draft: Draft) -> List<Stack> { draft.stacks.filter(stack => stack.is_built()) }

fn is_broken(draft: Draft, stack: Stack) -> Bool {
  others = draft.stacks.filter(other => other.letter != stack.letter)
  has_lost_a_block = others.any(other => other.pins.any(pin => stack.blocks.has(pin)))
  stack.is_built() and (has_lost_a_block or not draft.allows(stack))
}

// Builds one waiting length, if that can be done with every other stack still standing.
fn build(edit draft: Draft, letter: Letter, edit budget: Budget) {
  waiting = draft.stacks.first_where(it => it.letter == letter) else panic("no such stack")
  stack = Stack { ..waiting, is_undecided: false }
  group = built(draft) + [stack]
  fitted = sharing.fit(
    group,
    stock.free(draft, group),
    draft.limit,
    edit budget,
  ) catch OutOfSteps(_) {
    return draft.put(Stack { ..stack, is_undecided: true })
  }

  for member in fitted else [stack] { draft.put(member) }
}

// This is quick, so it can tidy a bench that's too crowded for a search of all its stacks.
fn shorten_each(edit draft: Draft) {
  var has_shortened = true
  while has_shortened {
    has_shortened = false
    for stack in built(draft) {
      if economize(edit draft, [stack], steps_for_a_quick_try) { has_shortened = true }
    }
  }
}

// Returns whether the group now takes fewer blocks.
fn economize(edit draft: Draft, group: [Stack], steps: Int) -> Bool {
  var budget = Budget(steps)
  better = sharing.economize(group, stock.free(draft, group), draft.limit, edit budget)
  for member in better { draft.put(member) }
  better != group
}
