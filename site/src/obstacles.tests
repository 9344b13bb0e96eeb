import random
import ./block_set { BlockSet, Standard }
import ./helpers { bench_of, box_of, forced, mm, mms }
import ./length { show }
import ./supply { Supply }

fn diagnose_last(bench: Bench) -> List<Obstacle> {
  diagnose(bench, bench.stacks[bench.stacks.size - 1])
}

test "only the block that's really needed is named, with the stack that holds it" {
  // 11.005 could use the 10 that's in A, but can do without it.
  bench = bench_of(Standard.metric_47.contents(), 4, "10 21.005 11.005")
  expect diagnose_last(bench) == [:every_way_needs(:held(mms("1.005"), bench.stacks[1]))]
}

test "a struck block is named, beside a held one" {
  bench = forced(bench_of(box_of("1 4 9"), 2, "4 5"), :strike(mm("1")))
  expect diagnose_last(bench)
    == [:every_way_needs(:struck(mms("1"))), :every_way_needs(:held(mms("4"), bench.stacks[0]))]
}

test "no stack is blamed when none is in the way" {
  box = box_of("1 2 4 20")
  expect diagnose_last(bench_of(box, 2, "20 7")) == [:over_limit(3)]
  expect diagnose_last(bench_of(box, 2, each("20 0.5", "20 2.5", "20 28"))) == [:beyond_the_box]
  expect diagnose_last(forced(bench_of(box, 2, "3"), :pin(0, mms("4")))) == [:own_pins]
}

test "a search that ran out of steps is owned up to" {
  bench = bench_of(box_of("1 4 9"), 2, "4 5")
  stack = Stack { ..bench.stacks[1], is_undecided: true }
  expect diagnose(bench, stack) == [:every_way_needs(:held(mms("4"), bench.stacks[0])), :undecided]
}

// The 87 blocks at their measured sizes, which have no round decimal places to guide a search.
fn measured_box() -> BlockSet {
  var rng = random.new(7)
  sizes = Standard.metric_87.contents().blocks().map(size => Length(size + rng.below(200)))
  box_of(sizes.map(show).join(" "))
}

test "a length that's been ruled out isn't blamed on an unfinished search" {
  bench = bench_of(measured_box(), 3, "156.7")
  expect not bench.stacks[0].is_built() and not bench.stacks[0].is_undecided
  expect diagnose_last(bench) == [:unexplained]
}

test "a block that can't be settled within its budget isn't called needed, though the next one still is" {
  sizes = measured_box().blocks()
  (measured, long) = (sizes[sizes.size - 1], mm("5000"))
  var budget = Budget(steps_for_a_block)
  expect Supply(sizes).without([measured]).make(measured, 4, edit budget) fails OutOfSteps {}

  empty = Bench(box_of((sizes + [long]).map(show).join(" ")), 5)
  struck = forced(forced(empty, :strike(measured)), :strike(long))
  bench = forced(struck, :add([Length(measured + long)]))
  expect diagnose_last(bench)
    == [:every_way_needs(:struck([long])), :one_way_needs([:struck([measured])])]
}
