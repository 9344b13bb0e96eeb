// Random runs of choices, moves, repeats and plans. They check each refusal's losses and offers,
// each waiting length's advice, and that the job can be saved.
import json
import random
import ./bench { Bench, Draft, Limit }
import ./block_set { Standard }
import ./choice { Choice }
import ./helpers { box_of, can_be_made, forced, is_accepted }
import ./job { Job }
import ./length { Length }
import ./losses { Loss }
import ./moves { Move }
import ./obstacles { diagnose }
import ./offers { elsewhere_after, offer_elsewhere, offers_after, offers_for }
import ./plan { plan }
import ./request { Outcome, Request, choose, insist }
import ./stack { Letter, Stack }

fn any_choice(bench: Bench, edit rng: random.Rng, wanted: Int = 8) -> Choice {
  var blocks = bench.box.blocks()
  rng.shuffle(edit blocks)
  length = Length(blocks[..1 + rng.below(4)].sum())
  if bench.stacks.size < wanted { return :add([length]) }

  stack = bench.stacks[rng.below(bench.stacks.size)]
  match rng.below(9) {
    0 => :remove(stack.letter)
    1 => :resize(stack.letter, length)
    2 => :strike(stack.blocks.first() else blocks[0])
    3 => :restore(bench.struck)
    4 => :limit(Limit(2 + rng.below(6)))
    5 => :pin(stack.letter, [blocks[0]])
    6 => :pin(stack.letter, stack.blocks)
    7 => :unpin(stack.letter, stack.pins)
    else => :use_box(Standard.all[rng.below(Standard.all.size)].contents())
  }
}

// A length only waits if the free blocks can't make it, and it then has a reason and a way out.
fn check_waiting(bench: Bench, stack: Stack) {
  expect not can_be_made(bench, stack, bench.held_by_others(stack.letter))
  expect diagnose(bench, stack).any(obstacle => obstacle is not :undecided | :unexplained)

  offer = offers_for(bench, stack).first() else panic("no offer")
  expect offer.terms is :other_length
  expect forced(bench, :accept(offer)).stack(stack.letter) is some(made) and made.is_built()
}

// What she has that could be lost, in words.
fn belongings(bench: Bench) -> List<Text> {
  bench.struck.map(block => "{block} is struck") + on_the_sheet(bench)
}

fn on_the_sheet(bench: Bench) -> List<Text> {
  bench.stacks.flat_map(stack => {
    pins = stack.pins.map(pin => "{stack.name()} pins {pin}")
    if stack.is_built() { pins + ["{stack.name()} stands"] } else { pins }
  })
}

fn in_words(loss: Loss, bench: Bench) -> List<Text> {
  match loss {
    :strikes(blocks) => blocks.map(block => "{block} is struck")
    :whole_sheet => on_the_sheet(bench)
    :pins(stack, pins) => pins.map(pin => "{stack.name()} pins {pin}")
    :stack(stack) => ["{stack.name()} stands"]
  }
}

fn check_losses(refusal: Outcome) {
  for at, bench in refusal.before.sittings {
    effect = refusal.effects[at]
    listed = effect.losses.flat_map(loss => in_words(loss, bench))
    left = belongings(effect.bench)
    expect listed == belongings(bench).filter(it => not left.has(it))
    lengths_left = if effect.losses.has(:whole_sheet) { 0 } else { bench.stacks.size }
    expect effect.bench.stacks.size == lengths_left
  }
}

// Each offer in a refusal builds its stack, and costs no other stack anything more.
fn check_offers(refusal: Outcome) {
  for cost in refusal.costs() {
    :stack(lost) = cost.loss else continue
    left = refusal.after.sittings.flat_map(on_the_sheet)
    others = left.filter(it => not it.starts_with(lost.name()))
    if elsewhere_after(refusal, lost) is some(move) {
      var after = copy refusal.before
      _ = insist(edit after, refusal, some(:move(move)))
      expect after.stack(lost.letter) is some(made) and made.is_built() and made.pins == lost.pins
      expect others.all(it => after.sittings.flat_map(on_the_sheet).has(it))
    }

    for offer in offers_after(refusal, cost.sitting, lost) {
      var after = copy refusal.before
      _ = insist(edit after, refusal, some(:choice(:accept(offer), 0)))
      expect after.stack(lost.letter)?.blocks.sum() == offer.stack.length
      expect others.all(it => after.sittings.flat_map(on_the_sheet).has(it))
    }
  }
}

test "in long sessions with real boxes, every refusal and every waiting length is explained" {
  set_time_limit(3m)
  var rng = random.new(each(1..=4))
  var job = Job(Bench(Standard.metric_87.contents(), 5))
  for _ in 0..60 {
    choice = any_choice(job.sittings[0], edit rng)
    outcome = choose(edit job, :choice(choice, 0))
    if outcome.is_refused() {
      expect not outcome.costs().is_empty()
      check_losses(outcome)
      check_offers(outcome)
      if rng.below(2) == 0 { _ = insist(edit job, outcome) }
    }

    bench = job.sittings[0]
    for stack in bench.stacks {
      if not stack.is_built() { check_waiting(bench, stack) }
    }
  }
}

// A bench that keeps the rules, but that the page may never have made: its stacks are in any order
// and needlessly tall, and its lengths may wait for no reason.
fn odd_bench(edit rng: random.Rng) -> Bench {
  box = box_of("0.5 to 8 by 0.5")
  var spare = box.blocks(), stacks = List<Stack>()
  rng.shuffle(edit spare)
  for at in 0..8 {
    share = List.filled_by(rng.below(4), _ => spare.pop()).filter_map(it => it)
    is_built = not share.is_empty() and rng.below(2) == 0
    stacks.push(Stack {
      letter: Letter(3 * at),
      length: Length(if is_built { share.sum() } else { (1 + rng.below(60)) * 250_000 }),
      blocks: if is_built { share } else { [] },
      pins: share.filter(_ => rng.below(2) == 0),
      is_undecided: rng.below(3) == 0,
    })
  }

  rng.shuffle(edit stacks)
  struck = spare.filter(_ => rng.below(3) == 0)
  Bench.from_draft(Draft { box, struck, limit: 3, stacks }) else panic("not a bench")
}

test "any sheet that can be loaded can be worked on, and saved again" {
  set_time_limit(3m)
  var rng = random.new(5), refused = 0
  for _ in 0..200 {
    bench = odd_bench(edit rng)
    for stack in bench.stacks.filter(it => not it.is_built()) {
      _ = diagnose(bench, stack)
      for offer in offers_for(bench, stack) {
        var after = copy bench
        expect is_accepted(edit after, :accept(offer))
      }
    }

    var job = Job(bench)
    choice = any_choice(bench, edit rng)
    outcome = choose(edit job, :choice(choice, 0))
    if outcome.is_refused() {
      check_losses(outcome)
      check_offers(outcome)
      _ = insist(edit job, outcome)
      refused += 1
    }

    expect json.decode<Job>(json.encode(job)) == job
  }

  expect 20 < refused < 180
}

fn any_move(job: Job, edit rng: random.Rng) -> Move {
  letter = job.stacks()[rng.below(job.stacks().size)].letter
  to = rng.below(job.sittings.size)
  Move { letter, to: if job.sittings[to].has(letter) { job.sittings.size } else { to } }
}

// A move's refusal lists just what the job would lose, all of which belongs to the moved length.
fn check_move(outcome: Outcome, move: Move) {
  left = outcome.after.sittings.flat_map(on_the_sheet)
  lost = outcome.before.sittings.flat_map(on_the_sheet).filter(it => not left.has(it))
  expect lost.sorted()
    == outcome.costs().flat_map(cost => in_words(cost.loss, outcome.before.sittings[0])).sorted()
  expect lost.all(it => it.starts_with(stack.letter_name(move.letter)))
}

test "over several sittings, every move, plan and choice works, and each refusal is exact" {
  set_time_limit(3m)
  var rng = random.new(10), refused = 0, with_several = 0
  for _ in 0..80 {
    var job = Job(odd_bench(edit rng))
    for _ in 0..15 {
      if job.stacks().is_empty() { break }
      if job.sittings.size > 1 { with_several += 1 }
      if rng.below(8) == 0 {
        _ = plan(edit job, steps: 500_000)
        expect job.stacks().all(it => it.is_built() or offer_elsewhere(job, it) is none)
        continue
      }

      shown = rng.below(job.sittings.size)
      request: Request = match rng.below(2) {
        0 => :move(any_move(job, edit rng))
        else => :choice(any_choice(job.sittings[shown], edit rng, wanted: 1), shown)
      }

      outcome = choose(edit job, request)
      if request is :move(move) { check_move(outcome, move) }
      if not outcome.is_refused() { continue }
      if request is :choice(_, _) { check_losses(outcome) }
      check_offers(outcome)
      if rng.below(2) == 0 { _ = insist(edit job, outcome) }
      refused += 1
    }

    expect json.decode<Job>(json.encode(job)) == job
  }

  expect refused > 60 and with_several > 300
}

fn has_in_every_sitting(job: Job, seen: Stack) -> Bool {
  job.sittings.all(bench => {
    blocks = seen.blocks.sorted()
    bench.stacks.any(it => it.blocks.sorted() == blocks and it.pins.sorted() == blocks)
  })
}

test "a repeat's refusal is exact, and whichever offer she takes, every sitting has the stack" {
  set_time_limit(3m)
  var rng = random.new(11), refused = 0, moves = 0
  for _ in 0..200 {
    var job = Job(odd_bench(edit rng))
    for _ in 0..6 { _ = choose(edit job, :move(any_move(job, edit rng))) }

    seen = job.stacks().first_where(it => it.is_built()) else continue
    outcome = choose(edit job, :repeat(seen.letter))
    expect has_in_every_sitting(outcome.after, seen)
    if not outcome.is_refused() { continue }
    refused += 1
    check_offers(outcome)
    left = outcome.after.sittings.flat_map(on_the_sheet)
    expect outcome.costs().flat_map(cost => in_words(cost.loss, job.sittings[0]))
      == job.sittings.flat_map(on_the_sheet).filter(it => not left.has(it))

    for cost in outcome.costs() {
      :stack(lost) = cost.loss else continue
      var offers =
        offers_after(outcome, cost.sitting, lost).map(it => Request.choice(:accept(it), 0))
      if elsewhere_after(outcome, lost) is some(move) {
        offers.push(:move(move))
        moves += 1
      }

      for offer in offers {
        var after = copy job
        _ = insist(edit after, outcome, some(offer))
        expect has_in_every_sitting(after, seen)
        again = choose(edit after, :repeat(seen.letter))
        expect not again.is_refused() and again.after == again.before
      }
    }
  }

  expect refused > 20 and moves > 0
}
