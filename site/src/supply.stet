// The search for one stack. It works as a technician does, by clearing the last decimal place
// first.
import ./budget { Budget }
import ./length { Length }

// `grain` is the largest of 1, 5, 10, 50, 100 and so on that divides the size. Each of those
// divides the next, so blocks of one grain or coarser can only add up to a multiple of it.
data Block { size: Length, grain: Int }

pub fn grain_of(size: Length) -> Int {
  var grain = 1
  while size % (grain * 10) == 0 { grain *= 10 }
  if size % (grain * 5) == 0 { grain * 5 } else { grain }
}

// A measured size, such as 1.00505, has over five significant figures. A nominal one only has that
// many if it was got by halving, as 0.109375 and 0.100025 were.
fn is_nominal(size: Length) -> Bool {
  var figures: Int = size
  while figures % 10 == 0 { figures /= 10 }
  figures < 100_000 or figures % 25 == 0
}

// Nominal sizes come in even series, so they have few different part sums. In trials at ten blocks,
// finding a stack took under 200,000 steps in a standard box, and under 6 million in any other.
const steps_for_nominal_sizes = 20_000_000

// The blocks that a stack may draw on.
pub type Supply { finest_first: List<Block>, shortest_first: List<Length> }

pub fn Supply.new(sizes: [Length]) -> Supply {
  shortest_first = sizes.sorted()
  blocks = shortest_first.map(size => Block { size, grain: grain_of(size) })
  Supply { finest_first: blocks.sorted_by(block => block.grain), shortest_first }
}

pub fn Supply.without(self, sizes: [Length]) -> Supply {
  gone = Set.of(sizes)
  Supply {
    finest_first: @finest_first.filter(block => not gone.has(block.size)),
    shortest_first: @shortest_first.filter(size => not gone.has(size)),
  }
}

pub fn Supply.sizes(self) -> [Length] { @shortest_first }

// For a search that mustn't miss a stack. With measured sizes, that could take minutes.
pub fn Supply.ample_budget(self, steps_if_measured: Int) -> Budget {
  Budget(if @shortest_first.all(is_nominal) { steps_for_nominal_sizes } else { steps_if_measured })
}

// Finds the fewest blocks that add up to `total`, if `most` blocks or fewer can.
pub fn Supply.make(self, total: Int, most: Int, edit budget: Budget) -> List<Length>? {
  @make_between(total, total, most, edit budget)
}

// Like `make`, but takes from `spared` only the blocks that the stack can't do without.
pub fn Supply.make_sparing(
  self,
  spared: [Length],
  total: Int,
  most: Int,
  edit budget: Budget,
) -> List<Length>? {
  if spared.is_empty() { return @make(total, most, edit budget) }
  if @without(spared).make(total, most, edit budget) is some(blocks) { return blocks }

  var best = try @make(total, most, edit budget)
  borrowed = best.filter(block => spared.has(block))
  if borrowed.size == 1 { return best }
  for block in borrowed {
    left_alone = spared.filter(other => other == block or not best.has(other))
    if @without(left_alone).make(total, most, edit budget) is some(blocks) { best = blocks }
  }

  best
}

// Finds the blocks with the largest total from `low` to `high`.
pub fn Supply.make_longest(
  self,
  low: Int,
  high: Int,
  most: Int,
  edit budget: Budget,
) -> List<Length>? {
  var from = low, to = high, best: List<Length>? = none
  while from <= to {
    middle = (from + to).floor_div(2)
    if @make_between(middle, to, most, edit budget) is some(blocks) {
      from = blocks.sum() + 1
      best = blocks
    } else {
      to = middle - 1
    }
  }

  best
}

// Finds the blocks with the smallest total from `low` to `high`.
pub fn Supply.make_shortest(
  self,
  low: Int,
  high: Int,
  most: Int,
  edit budget: Budget,
) -> List<Length>? {
  var from = low, to = high, best: List<Length>? = none
  while from <= to {
    middle = (from + to).floor_div(2)
    if @make_between(from, middle, most, edit budget) is some(blocks) {
      to = blocks.sum() - 1
      best = blocks
    } else {
      from = middle + 1
    }
  }

  best
}

fn Supply.make_between(self, low: Int, high: Int, most: Int, edit budget: Budget) -> List<Length>? {
  size = @shortest_first.size
  budget.spend(size * setup_steps_per_block)

  // A range has no last decimal place to clear, and is narrowed faster by its long blocks.
  is_range = low < high
  longest_first = if is_range { @longest_first() } else { [] }
  blocks = if is_range { longest_first[..] } else { @finest_first[..] }
  var search = Search { blocks, is_longest_first: is_range, leeway: high - low }
  for count in 0..=min(most, size) {
    search.reach.push((@shortest_first[..count].sum(), @shortest_first[size - count..].sum()))
    if search.find(0, count, low, edit budget) { return search.found }
  }

  none
}

// In this order, the only grain that's sure to divide the later blocks is the finest of all.
fn Supply.longest_first(self) -> List<Block> {
  grain = @finest_first.first()?.grain else 1
  @shortest_first.reversed().map(size => Block { size, grain })
}

// About what it costs to narrow a supply and start on it, beside the cost of trying one block.
const setup_steps_per_block = 3

type Search {
  blocks: [Block],
  is_longest_first: Bool,
  // How much more than the wanted total the blocks may add up to.
  leeway: Int,
  // The least and the most that each count of blocks can add up to.
  reach: List<(Int, Int)> = [],
  // For a count and a total, the position from which the blocks are known not to make it.
  dead_ends: Map<(Int, Int), Int> = Map(),
  found: List<Length> = [],
}

// Looks for exactly `count` blocks, from position `start` on, and adds them to `found`.
fn Search.find(edit self, start: Int, count: Int, low: Int, edit budget: Budget) -> Bool {
  high = low + @leeway
  if high < @reach[count].0 or low > @reach[count].1 { return false }
  if count == 0 { return true }

  end = @dead_ends.get((count, low)) else @blocks.size
  if start >= end { return false }
  budget.spend(end - start)

  // Coarse blocks are tried first, which leaves the scarce fine ones for other stacks.
  for at in reverse start..end {
    (size, grain) = (@blocks[at].size, @blocks[at].grain)
    if @is_longest_first and size * count < low { continue }
    if size > high or high % grain > @leeway { continue }
    if @find(at + 1, count - 1, low - size, edit budget) {
      @found.push(size)
      return true
    }
  }

  @dead_ends[(count, low)] = start
  false
}
