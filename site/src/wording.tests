import random
import ./bench { Limit }
import ./block_set { Standard }
import ./helpers { bench_of, box_of, forced, mm, mms, subsets }
import ./length
import ./obstacles { diagnose }
import ./stack { Letter }

fn reason_for(bench: Bench, stack: Stack) -> Text { explain(diagnose(bench, stack), bench, stack) }

test "no other way is mentioned when a needed block is all that's missing" {
  bench = bench_of(Standard.metric_47.contents(), 4, "10 21.005 11.005")
  expect reason_for(bench, bench.stacks[2]) == "It needs 1.005, which stack B (21.005) holds."
}

test "one way's struck, pinned and held blocks share a sentence" {
  var bench = forced(bench_of(box_of("10 11 12 13 14 16"), 3, "10 11 12 13"), :pin(2, mms("12")))
  bench = forced(forced(bench, :strike(mm("14"))), :strike(mm("16")))

  // It's 10 + 12 + 16, or 11 + 13 + 14.
  bench = forced(bench, :add(mms("38")))
  expect reason_for(bench, bench.stacks[4])
    == "One way needs 16, which is struck out, "
      + "and 10, which stack A (10) holds, and 12, which stack C (12) has pinned."
}

test "over the limit, the ways are those with the fewest blocks" {
  // 1 + 2 + 3 + 4 + 15 does without the 20, but it takes five blocks.
  bench = bench_of(box_of("1 2 3 4 15 20"), 1, "1 2 20 25")
  expect reason_for(bench, bench.stacks[3])
    == "It takes 3 blocks, and the limit is 1. "
      + "It needs 20, which stack C (20) holds. One way also needs 2, which stack B (2) holds."
}

// The blocks in the sentences that begin so. A stack's length is in brackets, and isn't read.
fn blocks_named(reason: Str, opening: Str) -> List<Length> {
  sentences = reason.split_text(". ").filter(sentence => sentence.starts_with(opening))
  words = sentences.flat_map(sentence => sentence.split_in(ascii_set(" ,")))
  words.filter_map(word => some(length.parse(word)) catch _ { none })
}

// Every way to make a length, found by trying each stack from the whole box.
fn ways_by_trial(bench: Bench, stack: Stack) -> List<List<Length>> {
  stacks = subsets(bench.box.blocks(), max_limit).filter(blocks => {
    blocks.sum() == stack.length and stack.pins.all(pin => blocks.has(pin))
  })

  within_limit = stacks.filter(blocks => blocks.size <= bench.limit)
  fewest = stacks.map(blocks => blocks.size).min()
  if within_limit.is_empty() {
    stacks.filter(blocks => blocks.size == fewest)
  } else {
    within_limit
  }
}

// Five lengths compete for nine blocks, of which some are struck out and some are pinned.
fn crowded_bench(seed: Int) -> Bench {
  var rng = random.new(seed)
  box = box_of("0.5 1 1.1 1.2 1.3 1.4 1.5 2 3")
  var bench = Bench(box, Limit(1 + rng.below(4)))
  for _ in 0..rng.below(4) { bench = forced(bench, :strike(box.blocks()[rng.below(9)])) }

  bench = forced(bench, :add(List.filled_by(5, _ => Length((10 + rng.below(60)) * 100_000))))
  for _ in 0..rng.below(4) {
    bench = forced(bench, :pin(Letter(rng.below(5)), [box.blocks()[rng.below(9)]]))
  }

  bench
}

test "a length needs just the blocks that every way uses, and the rest are those of one way" {
  var with_both = 0
  for seed in 0..400 {
    bench = crowded_bench(seed)
    for stack in bench.stacks.filter(it => not it.is_built()) {
      reason = reason_for(bench, stack)
      (needed, others) = (blocks_named(reason, "It needs"), blocks_named(reason, "One way"))
      unavailable = bench.struck + bench.held_by_others(stack.letter)
      shortfalls = ways_by_trial(bench, stack).map(way => way.filter(it => unavailable.has(it)))
      named = (needed + others).sorted()
      expect if shortfalls.is_empty() { named.is_empty() } else { shortfalls.has(named) }
      expect needed.sorted() == named.filter(block => shortfalls.all(it => it.has(block)))

      if reason.cut_text("One way ").1 is some(rest) {
        expect rest.starts_with(if needed.is_empty() { "needs" } else { "also needs" })
        expect not rest.contains(". ")
        if not needed.is_empty() { with_both += 1 }
      }
    }
  }

  expect with_both > 50
}
