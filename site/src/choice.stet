// What the technician can ask for, and what that makes of each sitting.
import ./arrange { arranged, filled_in }
import ./bench { Bench, Draft, Limit }
import ./block_set { BlockSet }
import ./job { Job }
import ./length { Length }
import ./losses { Effect, losses_from }
import ./meaning { is_as_asked }
import ./stack { Letter, Stack }

pub type Choice =
  | add(List<Length>)
  | remove(Letter)
  | clear
  | resize(Letter, Length)
  | accept(Offer)
  | strike(Length)
  | restore(List<Length>)
  | limit(Limit)
  | pin(Letter, List<Length>)
  | unpin(Letter, List<Length>)
  | use_box(BlockSet)

// A stack for a waiting length, and what has to give for it to be built.
pub data Offer { stack: Stack, terms: Terms }

pub type Terms = other_length | unpin | restore(List<Length>) | raise_limit(Limit)

pub fn effects_of_choice(job: Job, choice: Choice, shown: Int) -> List<Effect> {
  claim meaning.is_carried_out(job, :choice(choice, shown), result)

  List.filled_by(job.sittings.size, at => {
    bench = job.sittings[at]
    part = part_of(choice, bench, at == shown) else return Effect { bench }
    effect_of(part, bench, job)
  })
}

// What a choice asks of one sitting, if anything.
fn part_of(choice: Choice, bench: Bench, is_shown: Bool) -> Choice? {
  claim result == meaning.asked_of(bench, is_shown, choice)

  match choice {
    :clear | :strike(_) | :restore(_) | :limit(_) | :use_box(_) => choice
    :add(_) if is_shown => choice
    :remove(letter) | :resize(letter, _) | :pin(letter, _) | :unpin(letter, _)
      if bench.has(letter) => choice
    :accept(offer) if bench.has(offer.stack.letter) => choice
    :accept(offer) => match offer.terms {
      :restore(blocks) => :restore(blocks)
      :raise_limit(limit) => :limit(limit)
      :other_length | :unpin => none
    }
    else => none
  }
}

pub fn effect_of(choice: Choice, bench: Bench, job: Job) -> Effect {
  claim meaning.follows(bench, choice, result)

  after = carried_out(bench, choice, taken: job.stacks().map(stack => stack.letter))
  Effect { bench: after, losses: losses_from(bench, choice, after) }
}

// The bench after a choice, whatever that costs. A new length gets none of the letters in `taken`.
pub fn carried_out(bench: Bench, choice: Choice, taken: [Letter] = []) -> Bench {
  claim is_as_asked(bench, choice, result.draft())

  draft = amended(bench, choice, taken)
  is_met = only_restricts(bench, choice) and Bench.from_draft(draft) is not none
  found = if is_met { filled_in(draft) } else { arranged(draft) }
  stacks = with_blocks_from(found, draft.stacks)
  Bench.from_draft(Draft { ..draft, stacks }) else panic("the search broke a rule")
}

// Only the blocks are taken from the search, so it can't alter a letter, a length or a pin.
pub fn with_blocks_from(found: [Stack], stacks: [Stack]) -> List<Stack> {
  List.filled_by(stacks.size, at => {
    Stack { ..stacks[at], blocks: found[at].blocks, is_undecided: found[at].is_undecided }
  })
}

// Such a choice frees no block. So if the stacks already meet it, they're left just as they are, as
// she may be halfway through building them.
fn only_restricts(bench: Bench, choice: Choice) -> Bool {
  match choice {
    :strike(block) => bench.holder(block) is none
    :pin(letter, blocks) => not bench.held_by_others(letter).any(block => blocks.has(block))
    :limit(limit) => limit <= bench.limit
    else => false
  }
}

// Writes down what's asked for, and leaves the stacks for `arranged` to mend.
fn amended(bench: Bench, choice: Choice, taken: [Letter]) -> Draft {
  claim meaning.has_asked_box_and_limit(bench, choice, result)
  claim meaning.has_asked_strikes(bench, choice, result)
  claim meaning.has_asked_lengths(bench, choice, result.stacks)
  claim meaning.has_asked_pins(bench, choice, result)

  var draft = bench.draft()
  match choice {
    :add(lengths) => add(edit draft.stacks, lengths, taken)
    :remove(letter) => draft.stacks.retain(stack => stack.letter != letter)
    :clear => draft.stacks.clear()
    :resize(letter, length) => resize(edit draft.stacks, letter, length)
    :accept(offer) => accept(edit draft, offer)
    :strike(block) => if not draft.struck.has(block) { draft.struck.push(block) }
    :restore(blocks) => draft.struck.retain(block => not blocks.has(block))
    :limit(limit) => draft.limit = limit
    :pin(letter, blocks) => move_pins(edit draft.stacks, letter, blocks)
    :unpin(letter, blocks) => unpin(edit draft.stacks, letter, blocks)
    :use_box(box) => change_box(edit draft, box)
  }

  stacks = draft.stacks.map(it => Stack { ..it, pins: it.pins.filter(pin => draft.is_usable(pin)) })
  Draft { ..draft, stacks }
}

fn add(edit stacks: List<Stack>, lengths: [Length], taken: [Letter]) {
  claim stacks.size == old stacks.size + lengths.size
  claim every i in 0..old stacks.size { stacks[i] == (old stacks)[i] }
  claim every i in old stacks.size..stacks.size {
    stacks[i].length == lengths[i - old stacks.size]
      and stacks[i].pins.size == 0
      and every was in old stacks { was.letter != stacks[i].letter }
  }

  for length in lengths {
    var unused = 0
    while stacks.any(stack => stack.letter == unused) or taken.any(it => it == unused) {
      unused += 1
    }

    stacks.push(Stack { letter: Letter.of(unused) else panic("the sheet is full"), length })
  }
}

fn resize(edit stacks: List<Stack>, letter: Letter, length: Length) {
  claim stacks.size == old stacks.size and every i in 0..stacks.size {
    was = (old stacks)[i]
    stacks[i] == if was.letter == letter { Stack { ..was, length } } else { was }
  }

  for edit stack in stacks {
    if stack.letter == letter { stack.length = length }
  }
}

fn accept(edit draft: Draft, offer: Offer) {
  draft.put(offer.stack)
  match offer.terms {
    :restore(blocks) => draft.struck.retain(block => not blocks.has(block))
    :raise_limit(limit) => draft.limit = limit
    :other_length | :unpin => {}
  }
}

fn move_pins(edit stacks: List<Stack>, letter: Letter, blocks: [Length]) {
  for edit stack in stacks {
    stack.pins.retain(pin => not blocks.has(pin))
    if stack.letter == letter { stack.pins.extend(blocks) }
  }
}

fn unpin(edit stacks: List<Stack>, letter: Letter, blocks: [Length]) {
  for edit stack in stacks {
    if stack.letter == letter { stack.pins.retain(pin => not blocks.has(pin)) }
  }
}

fn change_box(edit draft: Draft, box: BlockSet) {
  // Few lengths convert exactly between the units, so none is carried over.
  if box.unit != draft.box.unit { draft = Draft { box, limit: draft.limit } }
  draft.struck.retain(block => box.has(block))
  draft.box = box
}
