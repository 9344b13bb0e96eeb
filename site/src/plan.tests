import random
import ./bench { Limit }
import ./block_set { Standard }
import ./helpers {
  box_of, fewest_by_trial, force, job_of, large_micrometer, mms, sketch, small_box,
}
import ./length { Length }

fn planned(take job: Job) -> List<Text> {
  expect plan(edit job)
  sketch(job)
}

test "the ten lengths for a larger micrometer take two sittings of the 87 blocks" {
  set_time_limit(120s)
  (lengths, blocks) =
    each((large_micrometer, 34), ("77.5 80.1 82.7 85.3 87.9 90 92.6 95.2 97.8 100", 28))
  var job = job_of(Standard.metric_87.contents(), 5, [lengths])
  expect plan(edit job) and cost(job) == (0, 2, blocks)
}

test "of the plans with the fewest sittings, the one with the fewest blocks is taken" {
  var job = job_of(small_box(), 2, ["3 3 4 4"])
  expect plan(edit job) and job.sittings.size == 2
  expect job.sittings.all(bench => bench.stacks.map(it => it.blocks) == [mms("3"), mms("4")])

  // One sitting comes first, though two would save a block.
  expect planned(job_of(small_box(), 2, ["3", "3"])) == ["A = 3, B = 1 + 2"]
}

test "a built stack with a pin stays in its sitting, and the others fill the gaps" {
  var job = job_of(small_box(), 2, ["7 7", "4", "3"])
  force(edit job, :pin(2, mms("4")))
  force(edit job, :pin(3, mms("3")))
  expect planned(job) == ["A = 3 + 4", "C = 4*", "D = 3*", "B = 3 + 4"]
}

test "a length that can't be made adds no sitting, unless its pins force one" {
  var job = job_of(small_box(), 2, ["7", "9"])
  expect planned(job) == ["A = 3 + 4, B waits"]
  force(edit job, :pin(1, mms("1")))
  expect planned(job) == ["A = 3 + 4, B waits with 1*"]
  force(edit job, :pin(1, mms("4")))
  expect planned(job) == ["A = 3 + 4", "B waits with 1* 4*"]
  expect planned(job_of(small_box(), 2, ["8", "9"])) == ["A waits, B waits"]
  expect planned(job_of(small_box(), 2, [""])) == [""]
}

test "a search that runs out still builds every length, and says that fewer sittings might do" {
  var job = job_of(small_box(), 2, ["1 2 5 6"])
  expect not plan(edit job, steps: 0)
  expect sketch(job) == ["A = 1, B = 2", "C = 2 + 3", "D = 2 + 4"]
  before = copy job
  expect not plan(edit job, steps: 0) and job == before
}

// Every way to put the stacks in groups.
fn partitions(stacks: [Stack]) -> List<List<List<Stack>>> {
  first = stacks.first() else return [[]]
  partitions(stacks[1..]).flat_map(groups => List.filled_by(groups.size + 1, at => {
    var joined = groups + [[]]
    joined[at].push(copy first)
    joined.filter(group => not group.is_empty())
  }))
}

// The slow, plain plan: how many lengths wait, and the fewest sittings and then blocks.
fn best_by_trial(job: Job) -> (Int, Int, Int)? {
  first = job.sittings[0]
  usable = first.box.blocks().filter(block => not first.struck.has(block))
  unmakeable = job.stacks().filter(it => fewest_by_trial([it], usable, first.limit) is none)
  anchored = job.stacks().filter(it => it.blocks.size > 0 and it.pins.size > 0)
  partitions(job.stacks())
    .filter_map(groups => {
      var blocks = 0
      for group in groups {
        for one in group.filter(it => anchored.has(it)) {
          home = job.sitting_of(one.letter)
          if anchored.any(it => group.has(it) != (job.sitting_of(it.letter) == home)) {
            return none
          }
        }

        held = group.filter(it => unmakeable.has(it)).flat_map(it => it.pins)
        if Set.of(held).size < held.size { return none }
        left = usable.filter(block => not held.has(block))
        blocks += try fewest_by_trial(group.filter(it => not unmakeable.has(it)), left, first.limit)
      }

      (unmakeable.size, groups.size, blocks)
    })
    .min()
}

// Six lengths in up to three sittings compete for six blocks, with some strikes and pins.
fn crowded_job(seed: Int) -> Job {
  var rng = random.new(seed), lists = List.filled(3, Text())
  box = box_of("0.5 1 1.5 2 3 4")
  for _ in 0..6 {
    lists[rng.below(3)].add("{length.show(Length((1 + rng.below(16)) * 500_000))} ")
  }

  var job = job_of(box, Limit(1 + rng.below(3)), lists.map(list => list[..]))
  for _ in 0..rng.below(2) { force(edit job, :strike(box.blocks()[rng.below(6)])) }
  for _ in 0..rng.below(5) {
    stack = job.stacks()[rng.below(6)]
    blocks = if stack.is_built() and rng.below(4) > 0 { stack.blocks } else { box.blocks() }
    force(edit job, :pin(stack.letter, [blocks[rng.below(blocks.size)]]))
  }

  job
}

test "a plan is as good as the best of every grouping, and planning again changes nothing" {
  set_time_limit(3m)
  var changed = 0
  for seed in 0..200 {
    before = crowded_job(seed)
    var job = copy before
    expect plan(edit job)
    stacks = job.stacks()
    waiting = stacks.count(it => it.blocks.is_empty())
    expect (waiting, job.sittings.size, stacks.sum(it => it.blocks.size)) == best_by_trial(before)

    once = copy job
    expect plan(edit job) and job == once
    if job != before { changed += 1 }
  }

  expect 100 < changed < 200
}
