import random
import ./block_set { Standard }
import ./budget { OutOfSteps }
import ./helpers { Pick, mm, mms, small_block, small_blocks, subsets }

type Most = Int where 0 <= it <= 5

fn make_from(standard: Standard, total: Str, most: Int, steps: Int = 1_000_000) -> List<Length>? {
  var budget = Budget(steps)
  Supply(standard.contents().blocks()).make(mm(total), most, edit budget).map(it => it.sorted())
}

test "the handbooks' stacks are found" {
  expect make_from(:metric_112, "41.1255", 5).map(it => it.size) == 5
  expect make_from(:metric_87, "41.125", 5) == mms("1.005 1.12 9 30")
  expect make_from(:inch_81, "2.6437", 5) == mms("0.1007 0.143 0.4 2")
  expect make_from(:metric_87, "41.125", 3) is none
}

test "a search stops when its budget is spent" {
  expect make_from(:metric_87, "41.125", 5, steps: 300) fails OutOfSteps {}
}

test "only measured sizes keep a search to its usual steps" {
  for standard in Standard.all { expect standard.contents().blocks().all(is_nominal) }
  expect mms("1.0001 0.10001 0.100025 0.100075 0.984375 131.4 99.999 1000").all(is_nominal)
  expect not mms("1.00505 0.100102 25.0001 49.99992").any(is_nominal)
  expect Supply(mms("1 1.00505")).ample_budget(steps_if_measured: 7).steps_left == 7
}

test "the search agrees with trying every stack" (box: List<Pick>, parts: [Pick; 3], most: Most) {
  blocks = small_blocks(box)
  total = parts.map(small_block).sum()
  stacks = subsets(blocks, most)
  supply = Supply(blocks)
  var budget = Budget(1_000_000)

  found = supply.make(total, most, edit budget)
  expect found.map(it => it.size) == stacks.filter(it => it.sum() == total).map(it => it.size).min()
  if found is some(stack) {
    expect stack.sum() == total and stacks.any(it => it.sorted() == stack.sorted())
  }

  totals = stacks.map(it => it.sum())
  below = supply.make_longest(1, total, most, edit budget)
  above = supply.make_shortest(total, mm("100"), most, edit budget)
  expect below.map(it => it.sum()) == totals.filter(it => 0 < it <= total).max()
  expect above.map(it => it.sum()) == totals.filter(it => it >= total).min()
}

test "every total is made with the fewest blocks, where many stacks have the same part sums" {
  var rng = random.new(4), sizes = List.filled_by(30, i => Length(i + 1))
  for _ in 0..100 {
    rng.shuffle(edit sizes)
    supply = Supply(sizes[..10])
    tallest_first = subsets(sizes[..10], 6).sorted_by(stack => -stack.size)
    var fewest = Map<Int, Int>(), budget = Budget(100_000_000)
    for stack in tallest_first { fewest[stack.sum()] = stack.size }
    for total, count in fewest {
      expect supply.make(total, 6, edit budget).map(it => it.size) == count
    }
  }
}
