// With nominal sizes, no choice leaves a length waiting that the free blocks make.
import random
import ./bench { Bench, Draft, Limit }
import ./block_set { BlockSet }
import ./choice { Choice }
import ./helpers { box_with, can_be_made, long_metric_box }
import ./job { Job }
import ./length { Length }
import ./moves { Move }
import ./plan { plan }
import ./request { Request, choose }
import ./stack { Letter, Stack }

// The more series of fine blocks a box has, the longer it takes to search.
fn large_box(is_inch: Bool) -> BlockSet {
  if not is_inch { return long_metric_box() }
  rows: List<Str> = [
    "0.015625 to 0.984375 by 0.03125",
    "0.03125 to 0.96875 by 0.0625",
    "0.10001 to 0.10009 by 0.00001",
    "0.0201 to 0.0209 by 0.0001",
    "0.100025 0.100075 5 6 7 8 10 12 16 20",
  ]

  box_with(:inch_81, rows.join("\n"))
}

// A job as a search that ran out may have left it. Sitting 1 has four stacks, and twenty waiting
// lengths that its free blocks could each make. Y, alone in sitting 2, is one of A's blocks.
fn crowded_job(box: BlockSet, edit rng: random.Rng) -> Job {
  limit = Limit(8 + rng.below(3))
  var spare = box.blocks(), stacks = List<Stack>()
  for at in 0..24 {
    rng.shuffle(edit spare)
    blocks = spare[..limit - rng.below(2)].sorted()
    var stack = Stack { letter: Letter(at), length: Length(blocks.sum()), is_undecided: at >= 4 }
    if at < 4 { stack.blocks = blocks } else if rng.below(4) == 0 { stack.pins = [blocks[0]] }
    spare.retain(block => not stack.holds(block))
    stacks.push(stack)
  }

  taken = stacks[0].blocks[0]
  other = Stack { letter: 24, length: taken, blocks: [taken] }
  benches = [stacks, [other]].map(it => {
    Bench.from_draft(Draft { box, limit, stacks: it }) else panic("not a bench")
  })

  Job.from_sittings(benches) else panic("not a job")
}

// The waiting lengths that can be made without those blocks.
fn needlessly_waiting(bench: Bench, held: [Length]) -> List<Text> {
  waiting = bench.stacks.filter(stack => not stack.is_built())
  waiting.filter(stack => can_be_made(bench, stack, held)).map(stack => stack.title())
}

fn held_in(bench: Bench) -> List<Length> { bench.stacks.flat_map(stack => stack.figures()) }

// One of each kind that involves sitting 1.
fn requests_for(job: Job) -> List<Request> {
  bench = job.sittings[0]
  free = bench.box.blocks().filter(block => bench.holder(block) is none)
  (built, waiting) = (bench.stacks[1], bench.stacks[23])
  choices: List<Choice> = [
    :add([waiting.length]),
    :remove(built.letter),
    :resize(built.letter, waiting.length),
    :strike(free[0]),
    :strike(built.blocks[0]),
    :restore([]),
    :limit(bench.limit),
    :limit(Limit(bench.limit - 1)),
    :pin(built.letter, built.blocks),
    :pin(waiting.letter, [free[0]]),
    :unpin(waiting.letter, waiting.pins),
    :use_box(bench.box),
  ]

  others: List<Request> = [
    :move(Move { letter: built.letter, to: 1 }),
    :move(Move { letter: 24, to: 0 }),
    :repeat(24),
  ]

  choices.map(choice => Request.choice(choice, 0)) + others
}

test "after any choice, move or repeat, no length waits that its sitting's free blocks make" {
  set_time_limit(3m)
  var rng = random.new(each(1..=2))
  job = crowded_job(large_box(each(false, true)), edit rng)
  for request in requests_for(job) {
    var after = copy job
    for bench in choose(edit after, request).after.sittings {
      expect needlessly_waiting(bench, held_in(bench)) == []
    }
  }
}

test "after planning, no length waits that the box makes" {
  set_time_limit(3m)
  var rng = random.new(3)
  box = large_box(each(false, true))
  for _ in 0..10 {
    var job = crowded_job(box, edit rng)
    _ = plan(edit job, steps: 0)
    for bench in job.sittings { expect needlessly_waiting(bench, []) == [] }
  }
}
