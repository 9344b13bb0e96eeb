import random
import ./helpers {
  box_of, fewest_by_trial, force, job_of, mms, one_beside_three, sketch, small_box,
}
import ./request { Outcome, choose, insist }

fn move(edit job: Job, letter: Letter, to: Size) -> Outcome {
  choose(edit job, :move(Move { letter, to }))
}

test "both sittings are arranged after a move, and a third is left alone" {
  var job = job_of(small_box(), 2, ["4 4 1", "3"])
  expect sketch(job) == ["A = 4, B = 1 + 3, C waits", "D = 3"]
  expect not move(edit job, 1, 2).is_refused()
  expect sketch(job) == ["A = 4, C = 1", "D = 3", "B = 4"]
}

test "a stack that moves keeps its blocks if they're free" {
  var job = job_of(box_of("1 2 3 4 9"), 2, ["2 5", "9"])
  expect sketch(job) == ["A = 2, B = 1 + 4", "C = 9"]
  _ = move(edit job, 1, 1)
  expect sketch(job) == ["A = 2", "C = 9, B = 1 + 4"]
}

test "a stack that's already there gives up a block for a pin, if it can do without it" {
  var job = job_of(small_box(), 2, ["3", "3"])
  force(edit job, :pin(1, mms("3")))
  expect not move(edit job, 1, 0).is_refused()
  expect sketch(job) == ["A = 1 + 2, B = 3*"]
}

test "a stack that can't do without the block keeps it, and only that pin is lost" {
  var job = job_of(box_of("1 2 3 4 9"), 3, ["1", "14"])
  force(edit job, :pin(1, mms("1 9")))
  refusal = move(edit job, 1, 0)
  expect refusal.costs().map(cost => cost.loss) == [:pins(job.sittings[1].stacks[0], mms("1"))]
  _ = insist(edit job, refusal)
  expect sketch(job) == ["A = 1, B = 2 + 3 + 9*"]
}

test "a waiting length moves with its pins, and may go on waiting" {
  var job = job_of(small_box(), 2, ["9", "1"])
  force(edit job, :pin(0, mms("4")))
  expect not move(edit job, 0, 1).is_refused()
  expect sketch(job) == ["B = 1, A waits with 4*"]
}

test "a standing stack is refused a move only if no arrangement has room for it and its pins" {
  var rng = random.new(8), refused = 0
  for _ in 0..300 {
    var job = one_beside_three(edit rng, pin_one_in: 3)
    (mover, there) = (job.sittings[0].stacks[0], job.sittings[1])
    standing = there.stacks.filter(stack => stack.is_built())
    is_possible = fewest_by_trial(standing + [mover], there.box.blocks(), there.limit) is not none
    outcome = move(edit job, 0, 1)
    expect outcome.is_refused() == not is_possible
    expect standing.all(was => {
      outcome.after.stack(was.letter) is some(now) and now.is_built() and now.pins == was.pins
    })

    if not is_possible { refused += 1 }
  }

  expect 60 < refused < 240
}
