import random
import ./block_set { Standard }
import ./helpers { fewest_by_trial, mms }

fn waiting(lengths: [Length]) -> List<Stack> {
  List.filled_by(lengths.size, i => Stack { letter: stack.Letter(i), length: lengths[i] })
}

test "a built stack gives way to a length that needs its block" {
  var stacks = waiting(mms("5 1 9")), budget = Budget(10_000)
  stacks[0].blocks = mms("1 4")
  stacks[2].blocks = mms("9")
  fitted = fit(stacks, Supply(mms("1 2 3 4 9")), 2, edit budget) else panic("no fit")
  expect fitted.map(it => it.blocks) == [mms("2 3"), mms("1"), mms("9")]

  stacks[0].pins = mms("4")
  expect fit(stacks, Supply(mms("1 2 3 4 9")), 2, edit budget) is none
}

test "too many lengths in thousandths are ruled out with no search" {
  stacks = waiting(mms("11.001 12.002 13.003 14.004 15.005 16.006 17.007 18.008 19.009 20.001"))
  var budget = Budget(0)
  expect fit(stacks, Supply(Standard.metric_87.contents().blocks()), 5, edit budget) is none
}

test "too many lengths with one ending, or too long together, are ruled out with no search" {
  stacks = waiting(mms(each("5.125 10.245 15.365 21.505 25.005 7.775", "300 300 300")))
  var budget = Budget(0)
  expect fit(stacks, Supply(Standard.metric_87.contents().blocks()), 5, edit budget) is none
}

test "the search agrees with trying every arrangement" {
  var rng = random.new(1), possible = 0
  for _ in 0..300 {
    var blocks = mms("0.5 1 1.1 1.2 1.3 1.4 1.5 2 2.5 3 4")
    var stacks = waiting(List.filled(2 + rng.below(3), 1))
    for edit stack in stacks {
      rng.shuffle(edit blocks)
      stack.length = Length(blocks[..1 + rng.below(3)].sum())
    }

    if rng.below(3) == 0 { stacks[stacks.size - 1].pins = [blocks[0]] }
    limit = 2 + rng.below(3)
    supply = Supply(blocks)
    var budget = Budget(10_000_000)

    fewest = fewest_by_trial(stacks, blocks, limit)
    fitted = fit(stacks, supply, limit, edit budget)
    expect (fitted is none) == (fewest is none)
    best = economize(fitted else continue, supply, limit, edit budget)
    expect Set.of(best.flat_map(it => it.blocks)).size == fewest
    expect block_count(best) == fewest
    expect best.all(it => it.blocks.sum() == it.length and it.pins.all(pin => it.blocks.has(pin)))
    possible += 1
  }

  // Both answers have to come up often for the comparison to mean anything.
  expect 60 < possible < 240
}
