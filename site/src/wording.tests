import random
import ./bench { Limit }
import ./helpers { box_of, forced, subsets }
import ./length
import ./obstacles { diagnose }
import ./stack { Letter }

fn reason_for(bench: Bench, stack: Stack) -> Text {
  diagnose(bench, stack).map(obstacle => explain(obstacle, bench, stack)).join(" ")
}

// The blocks in the sentences that begin so. A stack's length is in brackets, and isn't read.
fn blocks_named(reason: Str, opening: Str) -> List<Length> {
  sentences = reason.split_text(". ").filter(sentence => sentence.starts_with(opening))
  words = sentences.flat_map(sentence => sentence.split_in(ascii_set(" ,")))
  words.filter_map(word => some(length.parse(word)) catch _ { none })
}

// Every way to make a length, found by trying each stack from the whole box.
fn ways_by_trial(bench: Bench, stack: Stack) -> List<List<Length>> {
  stacks = subsets(bench.box.blocks(), max_limit).filter(blocks => {
    blocks.sum() == stack.length and stack.pins.all(pin => blocks.has(pin))
  })

  within_limit = stacks.filter(blocks => blocks.size <= bench.limit)
  fewest = stacks.map(blocks => blocks.size).min()
  if within_limit.is_empty() {
    stacks.filter(blocks => blocks.size == fewest)
  } else {
    within_limit
  }
}

// Five lengths compete for nine blocks, of which some are struck out and some are pinned.
fn crowded_bench(seed: Int) -> Bench {
  var rng = random.new(seed)
  box = box_of("0.5 1 1.1 1.2 1.3 1.4 1.5 2 3")
  var bench = Bench(box, Limit(1 + rng.below(4)))
  for _ in 0..rng.below(4) { bench = forced(bench, :strike(box.blocks()[rng.below(9)])) }

  bench = forced(bench, :add(List.filled_by(5, _ => Length((10 + rng.below(60)) * 100_000))))
  for _ in 0..rng.below(4) {
    bench = forced(bench, :pin(Letter(rng.below(5)), [box.blocks()[rng.below(9)]]))
  }

  bench
}

test "a length needs just the blocks that every way uses, and the rest are those of one way" {
  var with_both = 0
  for seed in 0..400 {
    bench = crowded_bench(seed)
    for stack in bench.stacks.filter(it => not it.is_built()) {
      reason = reason_for(bench, stack)
      (needed, others) = (blocks_named(reason, "It needs"), blocks_named(reason, "One way"))
      unavailable = bench.struck + bench.held_by_others(stack.letter)
      shortfalls = ways_by_trial(bench, stack).map(way => way.filter(it => unavailable.has(it)))
      named = (needed + others).sorted()
      expect if shortfalls.is_empty() { named.is_empty() } else { shortfalls.has(named) }
      expect needed.sorted() == named.filter(block => shortfalls.all(it => it.has(block)))

      if reason.cut_text("One way ").1 is some(rest) {
        expect rest.starts_with(if needed.is_empty() { "needs" } else { "also needs" })
        expect not rest.contains(". ")
        if not needed.is_empty() { with_both += 1 }
      }
    }
  }

  expect with_both > 50
}
