// The page's state: the bench, and what has been done to it.
import ./bench { Bench }
import ./block_set { Standard }
import ./choice { Choice, Offer, Refusal, carried_out, choose }
import ./length { Length }
import ./stack { Letter }

// The last two lengths both need the 1.005 block, so a first visit shows one of them waiting.
const example = carried_out(
  Bench(Standard.metric_87.contents(), 5),
  :add([7_700_000, 25_000_000, 41_125_000, 2_125_000, 2_375_000]),
)

pub var bench = example

// The choice that has just been refused, while she decides what to do about it.
pub var refusal: Refusal? = none

pub fn make(choice: Choice) { @refusal = choose(edit @bench, choice) }

pub fn set_pinned(letter: Letter, blocks: [Length], is_pinned: Bool) {
  make(if is_pinned { :pin(letter, blocks) } else { :unpin(letter, blocks) })
}

// Goes ahead with the refused choice, now that she has seen what it costs.
pub fn insist(offer: Offer? = none) {
  outcome = (@refusal.take() else return).outcome
  @bench = if offer is some(taken) { carried_out(outcome, :accept(taken)) } else { outcome }
}

pub fn dismiss_refusal() { @refusal = none }
