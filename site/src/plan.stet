// Planning the sittings. This checks what proposal.stet comes up with, and takes it if it's better.
import ./bench { Bench, Draft }
import ./job { Job, shares_the_box }
import ./meaning
import ./proposal { propose, stays }
import ./sharing { block_count }
import ./stack { Letter, Stack }

const steps_to_plan = 24_000_000

// Regroups the lengths, if it finds a better plan. Returns false if fewer sittings might do.
pub fn plan(edit job: Job, steps: Int = steps_to_plan) -> Bool {
  // It never loses a length, a standing stack or a pin, and a pinned stack stays in its sitting.
  claim meaning.is_regrouped(old job, job)

  // It's never worse than the sheet she had, and nothing changes unless it's better.
  claim identical(job, old job) or meaning.is_better(job, old job)

  proposed = propose(job, steps)
  benches = proposed.sittings.map(stacks => {
    Bench.from_draft(Draft { ..job.sittings[0].draft(), stacks })
      else panic("the search broke a rule")
  })

  planned = Job.from_sittings(benches) else panic("the sittings broke a rule")
  if not keeps_everything(job, planned) { panic("the plan lost something") }
  if cost(planned) < cost(job) { job = planned }
  proposed.is_fewest
}

// The waiting lengths, the sittings and the blocks, which count in that order.
fn cost(job: Job) -> (Int, Int, Int) {
  claim result == (meaning.waiting_in(job), job.sittings.size, meaning.blocks_in(job))

  stacks = job.stacks()
  (stacks.count(stack => not stack.is_built()), job.sittings.size, block_count(stacks))
}

fn keeps_everything(before: Job, after: Job) -> Bool {
  claim if result { meaning.is_regrouped(before, after) }

  (were, are) = (before.stacks(), after.stacks())
  shares_the_box(after.sittings[0], before.sittings[0])
    and are.size == were.size
    and were.all(was => are.any(now => keeps(was, now)))
    and were.all(one => were.all(other => keep_their_places(before, after, one, other)))
}

fn keeps(was: Stack, now: Stack) -> Bool {
  now.letter == was.letter
    and now.length == was.length
    and now.pins == was.pins
    and (now.is_built() or not was.is_built())
}

fn keep_their_places(before: Job, after: Job, one: Stack, other: Stack) -> Bool {
  not (stays(one) and stays(other))
    or comes_before(before, one.letter, other.letter)
      == comes_before(after, one.letter, other.letter)
}

fn comes_before(job: Job, one: Letter, other: Letter) -> Bool {
  claim result == meaning.is_earlier(job, one, other)

  job.sitting_of(one) is some(i) and job.sitting_of(other) is some(j) and i < j
}
