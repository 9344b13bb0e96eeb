// Proposes a plan: it works out what may move, has grouping.stet search for the sittings, and puts
// those in order. plan.stet decides whether to take it.
import ./bench { Bench }
import ./budget { Budget, OutOfSteps }
import ./completion { Completion }
import ./grouping { Group, Problem, regrouped }
import ./job { Job }
import ./stack { Letter, Stack }
import ./stock
import ./supply { Supply }

// With measured sizes, or once an ample budget has run out, the waiting lengths share these steps,
// though each gets at least as many as an offer does.
const steps_to_make_alone = 4_000_000
const least_steps_to_make_alone = 1_000_000

// A built stack needs few steps, since it can keep the blocks that it has.
const steps_to_shorten = 100_000

// Some of the sittings may be empty. `is_fewest` is false if fewer might do.
pub data Proposal { sittings: List<List<Stack>>, is_fewest: Bool }

// Each length as it would be with the box to itself.
type Alone = Map<Letter, Stack>

pub fn propose(job: Job, steps: Int) -> Proposal {
  (supply, limit) = (stock.usable(job.sittings[0]), job.sittings[0].limit)
  alone = each_made_alone(job.stacks(), supply, limit)
  staying = job.sittings.map(bench => bench.stacks.filter(stays))
  movable = job.stacks().filter(stack => not stays(stack)).map(stack => alone[stack.letter])
  problem = Problem {
    supply,
    limit,
    fixed: staying.filter(group => not group.is_empty()),
    loose: movable.filter(stack => not is_idle(stack)),
  }

  start = job.sittings.flat_map(bench => starting_groups(bench, alone))
  found = regrouped(problem, start, steps)
  sittings = laid_out(job, found.groups, movable.filter(is_idle))
  Proposal { sittings, is_fewest: found.is_fewest }
}

// A built stack with a pin stays in its sitting.
pub fn stays(stack: Stack) -> Bool { stack.is_built() and not stack.pins.is_empty() }

// A length that can't be made even alone, and has no pins, holds no block. So it's left out of the
// search.
fn is_idle(alone: Stack) -> Bool { not alone.is_built() and alone.pins.is_empty() }

// The search starts from her own sitting, and a new one for each waiting length that can be made.
// One that can't be made is left in her sitting, if it has pins to hold there.
fn starting_groups(bench: Bench, alone: Alone) -> List<Group> {
  waiting = bench.stacks.filter(stack => not stack.is_built()).map(stack => alone[stack.letter])
  new: List<Group> = waiting.filter(stack => stack.is_built()).map(stack => [stack])
  own = bench.stacks.filter_map(stack => {
    if stack.is_built() { return stack }
    made = alone[stack.letter]
    if made.is_built() or is_idle(made) { none } else { made }
  })

  if own.is_empty() { new } else { new + [own] }
}

fn each_made_alone(stacks: [Stack], supply: Supply, limit: Int) -> Alone {
  waiting = stacks.count(stack => not stack.is_built())
  share = max(steps_to_make_alone / max(1, waiting), least_steps_to_make_alone)
  var alone = Map<Letter, Stack>()
  for stack in stacks {
    var budget = if stack.is_built() {
      Budget(steps_to_shorten)
    } else if alone.any((_, earlier) => earlier.is_undecided) {
      Budget(share)
    } else {
      supply.ample_budget(steps_if_measured: share)
    }

    alone[stack.letter] = made_alone(stack, supply, limit, edit budget)
  }

  alone
}

// The stack in the fewest blocks, with the box to itself. It's left waiting if it can't be made.
fn made_alone(stack: Stack, supply: Supply, limit: Int, edit budget: Budget) -> Stack {
  found = Completion(stack, supply, limit).exact(edit budget) catch OutOfSteps(_) {
    return Stack { ..stack, is_undecided: not stack.is_built() }
  }

  blocks = found else return Stack { ..stack, is_undecided: false }
  if stack.blocks.size == blocks.size { return stack }
  Stack { ..stack, blocks, is_undecided: false }
}

// A group with a stack that stays has that stack's sitting, and the others fill the gaps. An idle
// length goes along with one from its old sitting.
fn laid_out(job: Job, groups: [Group], idle: [Stack]) -> List<List<Stack>> {
  order = letters_in_order(job)
  var sittings = List.filled(job.sittings.size + groups.size, List<Stack>())
  var others = List<Group>()
  for group in groups {
    home = job.sittings.find_where(bench => has_one_of(group, bench.stacks.filter(stays)))
    if home is some(at) { sittings[at] = group } else { others.push(group) }
  }

  for group in others.sorted_by(
    group => order.find_where(it => group.any(stack => stack.letter == it)) else 0
  ) {
    sittings[sittings.find([]) else panic("there's a place for each group")] = group
  }

  for stack in idle {
    mates = job.sittings.filter(bench => bench.has(stack.letter)).flat_map(bench => bench.stacks)
    with_a_mate = sittings.find_where(stacks => has_one_of(stacks, mates))
    sittings[with_a_mate else sittings.find_where(it => not it.is_empty()) else 0].push(stack)
  }

  sittings.map(stacks => order.flat_map(letter => stacks.filter(stack => stack.letter == letter)))
}

fn has_one_of(stacks: [Stack], wanted: [Stack]) -> Bool {
  stacks.any(stack => wanted.any(other => other.letter == stack.letter))
}

// The lengths of one sitting keep their order, and those of two are merged by their letters.
fn letters_in_order(job: Job) -> List<Letter> {
  var ranked = List<(Int, Letter)>()
  for bench in job.sittings {
    var latest = 0
    for stack in bench.stacks {
      latest = max(latest, stack.letter)
      ranked.push((latest, stack.letter))
    }
  }

  ranked.sorted_by(it => it.0).map(it => it.1)
}
