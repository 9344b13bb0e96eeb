import random
import ./bench { Draft }
import ./block_set { Standard }
import ./helpers {
  bench_of, box_of, fewest_by_trial, force, forced, is_accepted, job_of, mm, mms, subsets,
}
import ./request { choose }
import ./stack { Letter }

fn nearby_lengths(bench: Bench, at: Int) -> List<Length> {
  nearby(bench, bench.stacks[at]).map(offer => offer.length)
}

test "the nearest length on each side is offered, with the closer first" {
  box = Standard.metric_47.contents()
  expect nearby_lengths(bench_of(box, 4, "21.005 11.005"), 1) == mms("11 11.01")
  expect nearby_lengths(bench_of(box, 4, "11.004"), 0) == mms("11.005 11")
  expect nearby_lengths(bench_of(box, 4, "0.2"), 0) == mms("1")
  expect nearby_lengths(bench_of(box, 4, "9000"), 0) == mms("250")
}

test "a length that's already on the sheet isn't offered" {
  bench = bench_of(Standard.metric_47.contents(), 4, "11 21.005 11.005")
  expect nearby_lengths(bench, 2) == mms("11.01 10.99")
}

test "there's nothing to offer from an empty box" {
  expect nearby_lengths(bench_of(box_of("1 4"), 2, "5 4"), 1).is_empty()
}

test "an offer keeps the pins if it can" {
  bench = bench_of(box_of("1 2 4 20"), 3, "7")
  pinned = forced(bench, :pin(0, mms("20")))
  expect nearby(pinned, pinned.stacks[0]).map(it => (it.length, it.pins)) == [(mm("20"), mms("20"))]
  expect remedies(pinned, pinned.stacks[0]) == [Offer { stack: bench.stacks[0], terms: :unpin }]

  crowded = forced(forced(bench, :pin(0, mms("1 2 4"))), :limit(2))
  expect nearby_lengths(crowded, 0) == mms("6 20")
  expect remedies(crowded, crowded.stacks[0]).map(it => it.terms) == [:raise_limit(3)]
}

test "a block that's put back for one length isn't taken by an earlier one" {
  empty = forced(Bench(box_of("1 4"), 2), :strike(mm("1")))
  bench = forced(empty, :add(mms("5 1")))
  [offer] = remedies(bench, bench.stacks[1]) else panic("no single remedy")
  expect offer.terms == :restore(mms("1"))
  expect forced(bench, :accept(offer)).stacks.map(it => it.blocks) == [[], mms("1")]
}

test "every offer works, and no free blocks come closer" {
  var rng = random.new(3), offered = 0
  box = box_of("0.5 1 1.1 1.2 1.3 1.4 1.5 2 2.5 3 5")
  for _ in 0..150 {
    var bench = Bench(box, Limit(1 + rng.below(3)))
    for _ in 0..2 { bench = forced(bench, :strike(box.blocks()[rng.below(11)])) }

    bench = forced(bench, :add(List.filled_by(4, _ => Length((1 + rng.below(70)) * 100_000))))
    free = box.blocks().filter(block => bench.holder(block) is none and not bench.struck.has(block))
    totals = subsets(free, bench.limit).map(it => it.sum())
    new_totals =
      totals.filter(total => total > 0 and not bench.stacks.any(it => it.length == total))

    for at, stack in bench.stacks {
      if stack.is_built() { continue }
      offers = nearby(bench, stack)
      gap = new_totals.map(total => (total - stack.length).abs()).min()
      expect offers.first().map(offer => (offer.length - stack.length).abs()) == gap

      for offer in offers_for(bench, stack) {
        var after = copy bench
        expect is_accepted(edit after, :accept(offer)) and after.stacks[at].is_built()
        offered += 1
      }
    }
  }

  expect offered > 300
}

test "an offer for a length that the search gave up on is built as it was offered" {
  pins = mms(each("1", ""))
  stack = Stack { letter: 0, length: mm("6.5"), pins, is_undecided: true }
  draft = Draft { box: box_of("1 to 9 by 1"), limit: 3, stacks: [stack] }
  bench = Bench.from_draft(draft) else panic("not a bench")
  offer = offers_for(bench, stack)[0]
  expect forced(bench, :accept(offer)).stacks
    == [Stack { letter: 0, length: mm("6"), blocks: offer.stack.blocks, pins }]
}

test "struck blocks are offered whenever they'd help, and each one that's offered is needed" {
  var rng = random.new(6), offered = 0
  box = box_of("0.5 1 1.1 1.2 1.3 1.4 1.5 2 2.5 3 5")
  for _ in 0..150 {
    var bench = Bench(box, Limit(2 + rng.below(3)))
    for _ in 0..6 { bench = forced(bench, :strike(box.blocks()[rng.below(11)])) }

    bench = forced(bench, :add(List.filled_by(2, _ => Length((20 + rng.below(70)) * 100_000))))
    unheld = box.blocks().filter(block => bench.holder(block) is none)
    free = unheld.filter(block => not bench.struck.has(block))
    for stack in bench.stacks.filter(it => not it.is_built()) {
      restored = offers_for(bench, stack).flat_map(blocks_put_back)
      expect restored.is_empty() == (fewest_by_trial([stack], unheld, bench.limit) is none)
      for block in restored {
        others = restored.filter(other => other != block)
        expect fewest_by_trial([stack], others + free, bench.limit) is none
        offered += 1
      }
    }
  }

  expect offered > 100
}

fn blocks_put_back(offer: Offer) -> List<Length> {
  if offer.terms is :restore(blocks) { blocks } else { [] }
}

test "the earliest sitting with room is offered, or else a new one, and the offer works" {
  var rng = random.new(9), to_old = 0, to_new = 0
  box = box_of("0.5 1 1.5 2 2.5 3 4")
  for _ in 0..150 {
    lists = List.filled_by(4, _ => List.filled_by(3, _ => "{1 + rng.below(8)}").join(" "))
    var job = job_of(box, Limit(2 + rng.below(2)), lists.map(list => list[..]))
    for turn in 0..5 {
      block = box.blocks()[rng.below(7)]
      choice: Choice = if turn == 0 { :strike(block) } else { :pin(Letter(rng.below(12)), [block]) }
      force(edit job, choice)
    }

    usable = box.blocks().filter(block => not job.sittings[0].struck.has(block))
    free = job.sittings.map(bench => usable.filter(block => bench.holder(block) is none)) + [usable]
    for stack in job.stacks().filter(it => not it.is_built()) {
      earliest = List.filled_by(5, at => at).first_where(at => {
        at != job.sitting_of(stack.letter)
          and fewest_by_trial([stack], free[at], job.sittings[0].limit) is not none
      })

      offer = offer_elsewhere(job, stack)
      expect offer?.to == earliest
      move = offer else continue
      var after = copy job
      expect not choose(edit after, :move(move)).is_refused()
      expect after.sittings[move.to].stack(stack.letter) is some(made)
        and made.is_built()
        and made.pins == stack.pins
      if move.to == 4 { to_new += 1 } else { to_old += 1 }
    }
  }

  expect to_old > 50 and to_new > 50
}
