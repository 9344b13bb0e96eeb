import random
import sim
import tasks
import ./block_set { Standard }
import ./helpers {
  bench_of, box_of, fewest_by_trial, is_accepted, large_micrometer, long_metric_box, mm, mms,
}

fn blocks_of(bench: Bench) -> List<List<Length>> { bench.stacks.map(stack => stack.blocks) }

test "the stacks move off a struck block, and back when it's restored" {
  var bench = bench_of(box_of("1 to 5 by 1"), 2, "5 4")
  expect is_accepted(edit bench, :strike(mm("5")))
  expect blocks_of(bench) == [mms("2 3"), mms("4")]
  expect is_accepted(edit bench, :restore(mms("5")))
  expect blocks_of(bench) == [mms("5"), mms("4")]
}

test "a pin takes a block from another stack, which is rebuilt" {
  var bench = bench_of(box_of("1 to 9 by 1"), 2, "9 8")
  expect is_accepted(edit bench, :pin(0, mms("8")))
  expect bench.stacks[0].blocks == mms("1 8") and bench.stacks[1].blocks.size == 2
  expect is_accepted(edit bench, :unpin(0, mms("8")))
  expect blocks_of(bench) == [mms("9"), mms("8")]
}

test "a choice that would cost a stack or a pin is refused" {
  var bench = bench_of(box_of("1 2 4 8 12"), 2, "3 12")
  expect is_accepted(edit bench, :pin(1, mms("12")))
  before = copy bench
  choice: Choice = each(
    Choice.strike(mm("1")),
    Choice.strike(mm("12")),
    Choice.limit(1),
    Choice.pin(0, mms("4")),
    Choice.pin(0, mms("12")),
    Choice.resize(0, mm("7")),
    Choice.use_box(box_of("1 2 4 8")),
    Choice.use_box(Standard.inch_81.contents()),
  )
  expect not is_accepted(edit bench, choice)
  expect bench == before
}

// The page never makes such offers, unless the search for them has a bug.
test "an offer of a struck block is refused, and one of a held block is stopped" {
  var bench = carried_out(bench_of(box_of("1 4 9"), 2, "5 2"), :strike(mm("9")))
  (struck, held) = (offer_of_one_block(1, mm("9")), offer_of_one_block(1, mm("1")))
  expect not is_accepted(edit bench, struck)
  sim.allow_panics(1)
  expect tasks.isolated(() => carried_out(bench, held)) fails tasks.StopReport { .. }
}

fn offer_of_one_block(letter: Letter, block: Length) -> Choice {
  :accept(Offer { stack: Stack { letter, length: block, blocks: [block] }, terms: :other_length })
}

test "a waiting length is built once its block is free, and letters are used again" {
  var bench = bench_of(box_of("1 4 9"), 2, "5 1")
  expect is_accepted(edit bench, :remove(0))
  expect is_accepted(edit bench, :add(mms("9 4")))
  expect bench.stacks.map(stack => stack.title()) == ["B (1)", "A (9)", "C (4)"]
  expect blocks_of(bench) == [mms("1"), mms("9"), mms("4")]
}

test "a strike, a pin or a limit is refused only if no arrangement allows it" {
  var rng = random.new(2), refused = 0
  box = box_of("0.5 1 1.1 1.2 1.3 1.4 1.5 2 2.5 3")
  for _ in 0..60 {
    var blocks = box.blocks()
    rng.shuffle(edit blocks)
    lengths = blocks[..6].chunks(2).map(pair => Length(pair.sum()))
    var bench = carried_out(Bench(box, 3), :add(lengths))
    rng.shuffle(edit blocks)
    for block in blocks[..5] {
      var stacks = copy bench.stacks, limit = bench.limit
      var usable = blocks.filter(it => not bench.struck.has(it))
      choice: Choice = match rng.below(3) {
        0 => {
          usable.retain(it => it != block)
          :strike(block)
        }
        1 => {
          stacks[1].pins.push(block)
          :pin(1, [block])
        }
        else => {
          limit = Limit(1 + rng.below(4))
          :limit(limit)
        }
      }

      is_possible = fewest_by_trial(stacks, usable, limit) is not none
      expect is_accepted(edit bench, choice) == is_possible
      if not is_possible { refused += 1 }
    }
  }

  expect 60 < refused < 240
}

test "on a crowded bench, nothing moves for a choice that the stacks already meet" {
  box = each(Standard.metric_47, Standard.metric_87).contents()
  var bench = bench_of(box, 10, large_micrometer)
  before = blocks_of(bench)
  for stack in copy bench.stacks {
    expect is_accepted(edit bench, :pin(stack.letter, stack.blocks))
    expect blocks_of(bench) == before
  }
}

test "on a crowded bench, a length is built if the free blocks make it" {
  set_time_limit(120s)
  var bench = Bench(long_metric_box(), 8)
  for block in mms("1.07 1.15 1.36") { expect is_accepted(edit bench, :strike(block)) }
  lengths = "87.72 102.03 106.23 87.69 89.17 51.47 94.3 86.29 113.28 107.14 83.8 62.97 15.55 "
    + "28.9 8.13 17.94 63.59 101.99 29.23 20.74 50.99 1.52 89.59 40.59 35.69 85.46"
  expect is_accepted(edit bench, :add(mms(lengths)))
  built = bench.stacks.filter(stack => stack.is_built()).map(stack => stack.name())
  expect built.join("") == "ABCDEFGMOPV"
}
