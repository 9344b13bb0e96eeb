// Short ways to write lengths and boxes in tests.
import ./bench { Bench, Limit }
import ./block_set { BlockSet }
import ./choice { Choice, choose, insist }
import ./length { Length }
import ./stack { Stack }

pub fn mm(word: Str) -> Length {
  length.parse(word) catch _ { panic("not a length") }
}

pub fn mms(text: Str) -> List<Length> {
  length.parse_list(text, :millimetre) catch _ { panic("not a list of lengths") }
}

pub fn box_of(text: Str) -> BlockSet {
  block_set.parse(text, :millimetre) catch _ { panic("not a box") }
}

// Generated tests draw their blocks from these, which are few enough to try every stack.
pub type Pick = Int where 0 <= it < 12

pub fn small_block(pick: Pick) -> Length { mms("0.5 1 1.01 1.04 1.05 1.1 1.4 1.5 2 3 5 10")[pick] }

pub fn small_blocks(picks: [Pick]) -> List<Length> {
  var blocks = List<Length>()
  for pick in Set.of(picks) { blocks.push(small_block(pick)) }
  blocks
}

// Every choice of up to `most` of the blocks, including none of them.
pub fn subsets(blocks: [Length], most: Int) -> List<List<Length>> {
  var all: List<List<Length>> = [[]]
  for block in blocks {
    longer = all.filter(subset => subset.size < most).map(subset => subset + [block])
    all.append(longer)
  }

  all
}

// The slow, plain answer to a search: the fewest blocks in which all of these stacks can be built.
pub fn fewest_by_trial(stacks: [Stack], blocks: [Length], limit: Int) -> Int? {
  stack = stacks.first() else return 0
  var counts = List<Int>()
  for subset in subsets(blocks, limit) {
    if subset.sum() != stack.length or not stack.pins.all(pin => subset.has(pin)) { continue }
    left = blocks.filter(block => not subset.has(block))
    if fewest_by_trial(stacks[1..], left, limit) is some(count) { counts.push(subset.size + count) }
  }

  counts.min()
}

// Makes a choice, and goes ahead with it if it's refused.
pub fn forced(take bench: Bench, choice: Choice) -> Bench {
  if choose(edit bench, choice) is some(refusal) { insist(edit bench, refusal) }
  bench
}

pub fn bench_of(box: BlockSet, limit: Limit, lengths: Str) -> Bench {
  forced(Bench(box, limit), :add(mms(lengths)))
}
