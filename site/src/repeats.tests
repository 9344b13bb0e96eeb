import random
import ./bench { Limit }
import ./helpers { box_of, fewest_by_trial, job_of, mms, sketch, small_box }
import ./length { Length }
import ./request { Outcome, choose, insist }

fn repeat(edit job: Job, letter: Letter) -> Outcome { choose(edit job, :repeat(letter)) }

fn pin(edit job: Job, letter: Letter, blocks: [Length]) {
  outcome = choose(edit job, :choice(:pin(letter, blocks), 0))
  if outcome.is_refused() { _ = insist(edit job, outcome) }
}

test "the repeats take the first free letters, in the order of the sittings" {
  var job = job_of(small_box(), 2, ["1 9", "7", "9 2", "9"])
  for letter in [Letter(1), Letter(3)] { _ = choose(edit job, :choice(:remove(letter), 0)) }
  expect not repeat(edit job, 2).is_refused()
  expect sketch(job)
    == ["A = 1, B = 3* + 4*", "C = 3* + 4*", "E = 2, D = 3* + 4*", "F waits, G = 3* + 4*"]
}

test "a stack gives up its block for a repeat, if it can do without it" {
  var job = job_of(small_box(), 2, ["3", "3"])
  expect not repeat(edit job, 0).is_refused()
  expect sketch(job) == ["A = 3*", "B = 1 + 2, C = 3*"]
}

test "a repeat that would cost a stack or a pin in one sitting is made in none, or in all" {
  var job = job_of(small_box(), 2, ["4", "1", "7", "9"])
  pin(edit job, 3, mms("2 4"))
  before = copy job
  refusal = repeat(edit job, 0)
  expect job == before and refusal.costs().map(cost => cost.sitting) == [2, 3]
  _ = insist(edit job, refusal)
  expect sketch(job) == ["A = 4*", "B = 1, E = 4*", "C waits, F = 4*", "D waits with 2*, G = 4*"]
}

test "a repeat is refused only if a pin is in its way, or no arrangement has room for it" {
  var rng = random.new(3), refused = 0, rearranged = 0
  box = box_of("0.5 1 1.5 2 2.5 3 4 5")
  for _ in 0..300 {
    lengths = List.filled_by(4, _ => length.show(Length((1 + rng.below(14)) * 500_000)))
    var job = job_of(box, Limit(2 + rng.below(2)), [lengths[0], lengths[1..].join(" ")])
    for stack in job.stacks() {
      pin(edit job, stack.letter, stack.blocks.filter(_ => rng.below(5) == 0))
    }

    (blocks, there) = (job.sittings[0].stacks[0].blocks, job.sittings[1])
    left = box.blocks().filter(block => not blocks.has(block))
    standing = there.stacks.filter(stack => stack.is_built())
    is_possible = fewest_by_trial(standing, left, there.limit) is not none
    expect repeat(edit job, 0).is_refused() == not is_possible
    if not is_possible { refused += 1 }
    if job.sittings[1].stacks[..3] != there.stacks { rearranged += 1 }
  }

  expect 60 < refused < 240 and rearranged > 30
}
