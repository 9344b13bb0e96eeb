// Planning the sittings: what may move, and which plan is taken.
import ./bench { Bench, Draft }
import ./budget { Budget, OutOfSteps }
import ./completion { Completion }
import ./grouping { Group, Problem, regrouped }
import ./job { Job, shares_the_box }
import ./meaning
import ./sharing { block_count }
import ./stack { Letter, Stack }
import ./stock
import ./supply { Supply }

const steps_to_plan = 24_000_000

// With measured sizes, or once an ample budget has run out, the waiting lengths share these steps,
// though each gets at least as many as an offer does.
const steps_to_make_alone = 4_000_000
const least_steps_to_make_alone = 1_000_000
const steps_to_shorten = 100_000

// Regroups the lengths, if it finds a better plan. Returns false if fewer sittings might do.
pub fn plan(edit job: Job, steps: Int = steps_to_plan) -> Bool {
  // It never loses a length, a standing stack or a pin, and a pinned stack stays in its sitting.
  claim meaning.is_regrouped(old job, job)

  // It's never worse than the sheet she had, and nothing changes unless it's better.
  claim identical(job, old job) or meaning.is_better(job, old job)

  (sittings, is_fewest) = proposal(job, steps)
  benches = sittings.map(stacks => {
    Bench.from_draft(Draft { ..job.sittings[0].draft(), stacks })
      else panic("the search broke a rule")
  })

  planned = Job.from_sittings(benches) else panic("the sittings broke a rule")
  if not keeps_everything(job, planned) { panic("the plan lost something") }
  if cost(planned) < cost(job) { job = planned }
  is_fewest
}

fn cost(job: Job) -> (Int, Int, Int) {
  claim result == (meaning.waiting_in(job), job.sittings.size, meaning.blocks_in(job))

  stacks = job.stacks()
  (stacks.count(stack => not stack.is_built()), job.sittings.size, block_count(stacks))
}

fn stays(stack: Stack) -> Bool { stack.is_built() and not stack.pins.is_empty() }

fn keeps_everything(before: Job, after: Job) -> Bool {
  claim if result { meaning.is_regrouped(before, after) }

  (were, are) = (before.stacks(), after.stacks())
  shares_the_box(after.sittings[0], before.sittings[0])
    and are.size == were.size
    and were.all(was => are.any(now => keeps(was, now)))
    and were.all(one => were.all(other => keep_their_places(before, after, one, other)))
}

fn keeps(was: Stack, now: Stack) -> Bool {
  now.letter == was.letter
    and now.length == was.length
    and now.pins == was.pins
    and (now.is_built() or not was.is_built())
}

fn keep_their_places(before: Job, after: Job, one: Stack, other: Stack) -> Bool {
  not (stays(one) and stays(other))
    or comes_before(before, one.letter, other.letter)
      == comes_before(after, one.letter, other.letter)
}

fn comes_before(job: Job, one: Letter, other: Letter) -> Bool {
  claim result == meaning.is_earlier(job, one, other)

  job.sitting_of(one) is some(i) and job.sitting_of(other) is some(j) and i < j
}

// The search starts from her own sittings, and a new one for each waiting length that can be made.
fn proposal(job: Job, steps: Int) -> (List<List<Stack>>, Bool) {
  first = job.sittings[0]
  supply = stock.usable(first)
  share = max(steps_to_make_alone / max(1, cost(job).0), least_steps_to_make_alone)
  var problem = Problem { supply, limit: first.limit, fixed: [], loose: [] }
  var start = List<Group>(), idle = List<Stack>(), has_run_out = false
  for bench in job.sittings {
    var own = List<Stack>()
    for stack in bench.stacks {
      var budget = if has_run_out { Budget(share) } else { supply.ample_budget(share) }
      if stack.is_built() { budget = Budget(steps_to_shorten) }
      alone = made_alone(stack, supply, first.limit, edit budget)
      if alone.is_undecided { has_run_out = true }
      if not alone.is_built() and stack.pins.is_empty() {
        idle.push(alone)
        continue
      }

      if not stays(stack) { problem.loose.push(alone) }
      if stack.is_built() {
        own.push(stack)
      } else if alone.is_built() {
        start.push([alone])
      } else {
        own.push(alone)
      }
    }

    if own.any(stays) { problem.fixed.push(own.filter(stays)) }
    if not own.is_empty() { start.push(own) }
  }

  found = regrouped(problem, start, steps)
  (laid_out(job, found.groups, idle), found.is_fewest)
}

// The stack in the fewest blocks, with the box to itself. It's left waiting if it can't be made.
fn made_alone(stack: Stack, supply: Supply, limit: Int, edit budget: Budget) -> Stack {
  found = Completion(stack, supply, limit).exact(edit budget) catch OutOfSteps(_) {
    return Stack { ..stack, is_undecided: not stack.is_built() }
  }

  blocks = found else return Stack { ..stack, is_undecided: false }
  if stack.blocks.size == blocks.size { return stack }
  Stack { ..stack, blocks, is_undecided: false }
}

// A group with a stack that stays has that stack's sitting, and the others fill the gaps. An idle
// length holds no block, so it goes along with one from its old sitting.
fn laid_out(job: Job, groups: [Group], idle: [Stack]) -> List<List<Stack>> {
  order = letters_in_order(job)
  var sittings = List.filled(job.sittings.size + groups.size, List<Stack>())
  var others = List<Group>()
  for group in groups {
    home = job.sittings.find_where(bench => has_one_of(group, bench.stacks.filter(stays)))
    if home is some(at) { sittings[at] = group } else { others.push(group) }
  }

  for group in others.sorted_by(
    group => order.find_where(it => group.any(stack => stack.letter == it)) else 0
  ) {
    sittings[sittings.find([]) else panic("there's a place for each group")] = group
  }

  for stack in idle {
    mates = job.sittings.filter(bench => bench.has(stack.letter)).flat_map(bench => bench.stacks)
    with_a_mate = sittings.find_where(stacks => has_one_of(stacks, mates))
    sittings[with_a_mate else sittings.find_where(it => not it.is_empty()) else 0].push(stack)
  }

  sittings.map(stacks => order.flat_map(letter => stacks.filter(stack => stack.letter == letter)))
}

fn has_one_of(stacks: [Stack], wanted: [Stack]) -> Bool {
  stacks.any(stack => wanted.any(other => other.letter == stack.letter))
}

// The lengths of one sitting keep their order, and those of two are merged by their letters.
fn letters_in_order(job: Job) -> List<Letter> {
  var ranked = List<(Int, Letter)>()
  for bench in job.sittings {
    var latest = 0
    for stack in bench.stacks {
      latest = max(latest, stack.letter)
      ranked.push((latest, stack.letter))
    }
  }

  ranked.sorted_by(it => it.0).map(it => it.1)
}
