import ./block_set { Standard }
import ./choice { Offer }
import ./helpers { box_of, job_of, mm, mms, sketch, small_box }
import ./stack { Stack }

test "new lengths join the sitting that's shown, with letters that no sitting has" {
  var job = job_of(small_box(), 2, ["1 2", "3"])
  _ = choose(edit job, :choice(:remove(0), 0))
  _ = choose(edit job, :choice(:add(mms("4 1")), 1))
  expect sketch(job) == ["B = 2", "C = 3, A = 4, D = 1"]
}

test "removing a sitting's last length removes the sitting, and clearing leaves one" {
  var job = job_of(small_box(), 2, ["1", "2", "3"])
  _ = choose(edit job, :choice(:remove(1), 1))
  expect sketch(job) == ["A = 1", "C = 3"]
  _ = choose(edit job, :choice(:clear, 1))
  expect sketch(job) == [""]
}

test "a strike, and putting the block back, reach every sitting" {
  var job = job_of(small_box(), 2, ["4", "4", "2"])
  expect not choose(edit job, :choice(:strike(mm("4")), 2)).is_refused()
  expect sketch(job) == ["A = 1 + 3", "B = 1 + 3", "C = 2"]
  expect not choose(edit job, :choice(:restore(mms("4")), 2)).is_refused()
  expect sketch(job) == ["A = 4", "B = 4", "C = 2"]
}

test "a strike, a limit or a box is refused for what it would cost in any sitting" {
  var job = job_of(small_box(), 2, ["7", "1", "2 7"])
  before = copy job
  choice = each(Choice.strike(mm("4")), Choice.limit(1), Choice.use_box(box_of("1 2 3")))
  refusal = choose(edit job, :choice(choice, 1))
  expect refusal.is_refused() and job == before
  expect refusal.costs().map(cost => cost.sitting) == [0, 2]
  _ = insist(edit job, refusal)
  expect sketch(job) == ["A waits", "B = 1", "C = 2, D waits"]
}

test "a loss that the sittings share is listed once" {
  var job = job_of(small_box(), 2, ["1", "2"])
  _ = choose(edit job, :choice(:strike(mm("4")), 0))
  refusal = choose(edit job, :choice(:use_box(Standard.inch_81.contents()), 0))
  expect refusal.costs().map(cost => cost.loss) == [:strikes(mms("4")), :whole_sheet]
}

test "an offer to put a block back, or to raise the limit, reaches every sitting" {
  var job = job_of(small_box(), 1, ["4", "4", "5", "5"])
  _ = insist(edit job, choose(edit job, :choice(:strike(mm("4")), 0)))
  four = Stack { letter: 0, length: mm("4"), blocks: mms("4") }
  _ = choose(edit job, :choice(:accept(Offer { stack: four, terms: :restore(mms("4")) }), 0))
  expect sketch(job) == ["A = 4", "B = 4", "C waits", "D waits"]
  five = Stack { letter: 2, length: mm("5"), blocks: mms("1 4") }
  _ = choose(edit job, :choice(:accept(Offer { stack: five, terms: :raise_limit(2) }), 2))
  expect sketch(job) == ["A = 4", "B = 4", "C = 1 + 4", "D = 2 + 3"]
}

test "a pin takes no block and no pin from another sitting" {
  var job = job_of(small_box(), 2, ["3", "3"])
  for at in 0..2 {
    _ = choose(edit job, :choice(:pin(stack.Letter(at), mms("3")), at))
  }

  expect sketch(job) == ["A = 3*", "B = 3*"]
}
