// The words on the sheet, on the box and in a refusal. The messages that come and go are in
// news.stet, and all that's said of a repeat is in repeat_wording.stet.
import ./bench { Bench, max_limit }
import ./block_set { BlockSet }
import ./choice { Choice, Offer }
import ./job { Job }
import ./length { Length, show }
import ./moves { Move }
import ./obstacles { Obstacle, Unavailable }
import ./repeat_wording { not_repeated }
import ./request { Request }
import ./stack { Stack, letter_name }

// Joins words as in "A, B and C".
pub fn listed(words: [Text]) -> Text {
  if words.size < 2 { return words.join("") }
  "{words[..words.size - 1].join(", ")} and {words[words.size - 1]}"
}

fn is_or_are(blocks: [Length]) -> Str {
  if blocks.size == 1 { "is" } else { "are" }
}

pub fn explain(obstacles: [Obstacle], bench: Bench, stack: Stack) -> Text {
  has_needed = obstacles.any(obstacle => obstacle is :every_way_needs(_))
  obstacles.map(obstacle => sentence(obstacle, has_needed, bench, stack)).join(" ")
}

fn sentence(obstacle: Obstacle, has_needed: Bool, bench: Bench, stack: Stack) -> Text {
  match obstacle {
    :every_way_needs(group) => "It needs {clause(group)}."
    :one_way_needs(groups) => {
      verb = if has_needed { "also needs" } else { "needs" }
      "One way {verb} {groups.map(clause).join(", and ")}."
    }
    :over_limit(count) => {
      subject = if stack.pins.is_empty() { "It" } else { "With its pins it" }
      "{subject} takes {count} blocks, and the limit is {bench.limit}."
    }
    :own_pins => "No stack of this length can include {listed(stack.pins.sorted().map(show))}."
    :beyond_the_box => explain_beyond_the_box(bench.box.blocks(), stack.length)
    :undecided => "The search stopped before it had tried every way to rearrange the others."
    :unexplained => "There are too many ways to combine these blocks to say what’s in its way."
  }
}

fn clause(group: Unavailable) -> Text {
  match group {
    :held(blocks, holder) => {
      how = if blocks.all(block => holder.pins.has(block)) { "has pinned" } else { "holds" }
      "{listed(blocks.map(show))}, which stack {holder.title()} {how}"
    }
    :struck(blocks) => "{listed(blocks.map(show))}, which {is_or_are(blocks)} struck out"
  }
}

fn explain_beyond_the_box(blocks: [Length], length: Length) -> Text {
  if blocks.all(block => block > length) { return "It’s shorter than any block in the box." }
  if blocks.sum() < length { return "It’s longer than all the blocks together." }
  "No stack from this box adds up to it, even with {max_limit} blocks."
}

pub fn offer_label(offer: Offer, waiting: Stack) -> Text {
  match offer.terms {
    :other_length => {
      verb = if offer.stack.pins == waiting.pins {
        "Use"
      } else if offer.stack.pins.is_empty() {
        "Unpin and use"
      } else {
        "Unpin the rest and use"
      }

      "{verb} {show(offer.stack.length)} ({difference(waiting.length, offer.stack.length)})"
    }
    :unpin => if offer.stack.pins.is_empty() { "Unpin its blocks" } else { "Unpin the rest" }
    :restore(blocks) => "Put back {listed(blocks.map(show))}"
    :raise_limit(limit) => "Allow {limit} blocks"
  }
}

// The move is worked out for `job`. A refused move may have emptied a sitting of that, so the
// number is taken from the job that she sees.
pub fn move_label(move: Move, job: Job, seen: Job) -> Text {
  bench = job.sittings.get(move.to) else return "Build it in a new sitting"
  sitting = seen.sitting_of(bench.stacks[0].letter) else panic("she can't see that sitting")
  "Build it in sitting {sitting + 1}"
}

fn difference(from: Length, to: Length) -> Text {
  if to > from { "+{show(Length(to - from))}" } else { "−{show(Length(from - to))}" }
}

pub fn refusal_title(request: Request) -> Text {
  match request {
    :choice(choice, _) => what_was_not_done(choice)
    :move(move) => "Stack {letter_name(move.letter)} wasn’t moved to sitting {move.to + 1}"
    :repeat(letter) => not_repeated(letter)
  }
}

fn what_was_not_done(choice: Choice) -> Text {
  match choice {
    :strike(block) => "{show(block)} wasn’t struck out"
    :pin(letter, blocks) =>
      "{listed(blocks.map(show))} wasn’t pinned in stack {letter_name(letter)}"
    :limit(limit) => "The limit wasn’t lowered to {limit}"
    :resize(letter, length) => "Stack {letter_name(letter)} wasn’t changed to {show(length)}"
    :use_box(_) => "The box wasn’t changed"
    else => "That wasn’t done"
  }
}

// Begins a sentence about a stack, and names its sitting if there are several.
pub fn stack_in(job: Job, sitting: Int, stack: Stack) -> Text {
  if job.sittings.size == 1 { return "Stack {stack.title()}" }
  "In sitting {sitting + 1}, stack {stack.title()}"
}

pub fn forgotten_strikes(blocks: [Length]) -> Text {
  "The page forgets that {listed(blocks.sorted().map(show))} {is_or_are(blocks)} struck out."
}

pub fn box_title(box: BlockSet) -> Text {
  "{if box.unit == :inch { "Inch" } else { "Metric" }}, {box.blocks().size.with_noun("block", "blocks")}"
}

pub fn box_summary(bench: Bench) -> Text {
  blocks = bench.box.blocks()
  held = blocks.count(block => bench.holder(block) is not none)
  struck = blocks.count(block => bench.struck.has(block))
  counts = "{held} in stacks · {blocks.size - held - struck} free"
  if struck == 0 { counts } else { "{counts} · {struck} struck out" }
}

pub fn tally(stacks: [Stack]) -> Text {
  built = stacks.count(stack => stack.is_built())
  ready = "{built.with_noun("stack", "stacks")} to build"
  if built == stacks.size { return "{ready}." }
  "{ready}, and {(stacks.size - built).with_noun("length", "lengths")} waiting."
}
