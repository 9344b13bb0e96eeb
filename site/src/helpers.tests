// What the tests share: short ways to write lengths, boxes and jobs, and slow, plain searches.
import random
import ./bench { Bench, Limit }
import ./block_set { BlockSet, Standard }
import ./budget { Budget }
import ./choice { Choice, carried_out }
import ./job { Job }
import ./length { Length, show }
import ./request { choose, insist }
import ./stack { Stack }
import ./supply { Supply }

// The usual lengths for checking a micrometer from 0 to 25 mm, which fit the 87 blocks at once.
pub const small_micrometer = "2.5 5.1 7.7 10.3 12.9 15 17.6 20.2 22.8 25"

// Those for one from 25 to 50 mm, which crowd that box and take two sittings.
pub const large_micrometer = "27.5 30.1 32.7 35.3 37.9 40 42.6 45.2 47.8 50"

pub fn mm(word: Str) -> Length {
  length.parse(word) catch _ { panic("not a length") }
}

pub fn mms(text: Str) -> List<Length> {
  length.parse_list(text, :millimetre) catch _ { panic("not a list of lengths") }
}

pub fn box_of(text: Str) -> BlockSet {
  block_set.parse(text, :millimetre) catch _ { panic("not a box") }
}

pub fn box_with(standard: Standard, rows: Str) -> BlockSet {
  block_set.parse("{standard.contents().listing()}\n{rows}", standard.unit) catch _ {
    panic("not a box")
  }
}

pub fn long_metric_box() -> BlockSet {
  box_with(:metric_87, "0.991 to 0.999 by 0.001\n125 150 175 200 250 300 400 500")
}

// Generated tests draw their blocks from these, which are few enough to try every stack.
pub type Pick = Int where 0 <= it < 12

pub fn small_block(pick: Pick) -> Length { mms("0.5 1 1.01 1.04 1.05 1.1 1.4 1.5 2 3 5 10")[pick] }

pub fn small_blocks(picks: [Pick]) -> List<Length> {
  var blocks = List<Length>()
  for pick in Set.of(picks) { blocks.push(small_block(pick)) }
  blocks
}

// Every choice of up to `most` of the blocks, including none of them.
pub fn subsets(blocks: [Length], most: Int) -> List<List<Length>> {
  var all: List<List<Length>> = [[]]
  for block in blocks {
    longer = all.filter(subset => subset.size < most).map(subset => subset + [block])
    all.append(longer)
  }

  all
}

// The slow, plain answer to a search: the fewest blocks in which all of these stacks can be built.
pub fn fewest_by_trial(stacks: [Stack], blocks: [Length], limit: Int) -> Int? {
  stack = stacks.first() else return 0
  var counts = List<Int>()
  for subset in subsets(blocks, limit) {
    if subset.sum() != stack.length or not stack.pins.all(pin => subset.has(pin)) { continue }
    left = blocks.filter(block => not subset.has(block))
    if fewest_by_trial(stacks[1..], left, limit) is some(count) { counts.push(subset.size + count) }
  }

  counts.min()
}

// Whether the rest of the box makes the length with its pins, by a search that never runs out.
pub fn can_be_made(bench: Bench, stack: Stack, held: [Length]) -> Bool {
  free = Supply(bench.box.blocks()).without(held + bench.struck + stack.pins)
  (rest, room) = (stack.length - stack.pins.sum(), bench.limit - stack.pins.size)
  var budget = Budget(Int.max_value())
  free.make(rest, room, edit budget) is not none
}

// Makes a choice on a sheet that has just this sitting.
pub fn is_accepted(edit bench: Bench, choice: Choice) -> Bool {
  var job = Job(bench)
  outcome = choose(edit job, :choice(choice, 0))
  bench = copy job.sittings[0]
  not outcome.is_refused()
}

// Makes a choice, and goes ahead with it if it's refused.
pub fn force(edit job: Job, choice: Choice) {
  outcome = choose(edit job, :choice(choice, 0))
  if outcome.is_refused() { _ = insist(edit job, outcome) }
}

// What `force` makes of a sheet that has just this sitting.
pub fn forced(bench: Bench, choice: Choice) -> Bench {
  var job = Job(bench)
  force(edit job, choice)
  job.sittings[0]
}

pub fn bench_of(box: BlockSet, limit: Limit, lengths: Str) -> Bench {
  forced(Bench(box, limit), :add(mms(lengths)))
}

pub fn small_box() -> BlockSet { box_of("1 2 3 4") }

// A job with a sitting for each list of lengths.
pub fn job_of(box: BlockSet, limit: Limit, sittings: [Str]) -> Job {
  var benches = List<Bench>()
  for lengths in sittings {
    taken = benches.flat_map(bench => bench.stacks.map(stack => stack.letter))
    benches.push(carried_out(Bench(box, limit), :add(mms(lengths)), taken))
  }

  Job.from_sittings(benches) else panic("not a job")
}

// A is alone in sitting 1, and three lengths are in sitting 2, on a box of eight blocks. About one
// of their blocks in `pin_one_in` is pinned.
pub fn one_beside_three(edit rng: random.Rng, pin_one_in: Int) -> Job {
  box = box_of("0.5 1 1.5 2 2.5 3 4 5")
  lengths = List.filled_by(4, _ => show(Length((1 + rng.below(14)) * 500_000)))
  var job = job_of(box, Limit(2 + rng.below(2)), [lengths[0], lengths[1..].join(" ")])
  for stack in job.stacks() {
    force(edit job, :pin(stack.letter, stack.blocks.filter(_ => rng.below(pin_one_in) == 0)))
  }

  job
}

// Each sitting in a line, such as "A = 1* + 2, B waits with 4*". A star marks a pin.
pub fn sketch(job: Job) -> List<Text> {
  job.sittings.map(bench => bench.stacks.map(sketch_of_stack).join(", "))
}

fn sketch_of_stack(stack: Stack) -> Text {
  figures = stack.figures().map(it => if stack.pins.has(it) { "{show(it)}*" } else { show(it) })
  if stack.is_built() { return "{stack.name()} = {figures.join(" + ")}" }
  if figures.is_empty() {
    "{stack.name()} waits"
  } else {
    "{stack.name()} waits with {figures.join(" ")}"
  }
}
