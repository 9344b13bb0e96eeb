// The page's state: the bench, and what has been done to it.
import storage
import extra/undo { History }
import widgets/toasts
import ./news { news }
import ./bench { Bench }
import ./block_set { Standard }
import ./choice { Choice, Offer, Refusal, choose, insist }
import ./job { Job }
import ./length { Length }
import ./stack { Letter }

// The last two lengths both need the 1.005 block, so a first visit shows one of them waiting.
const example_lengths: List<Length> = [7_700_000, 25_000_000, 41_125_000, 2_125_000, 2_375_000]

fn example() -> Bench {
  var start = Bench(Standard.metric_87.contents(), 5)
  _ = choose(edit start, :add(example_lengths))
  start
}

live saved = storage.slot("bench", Job(example()), on.outside_change: forget_the_past())
pub live bench = @saved.value.sittings[0]
pub live is_unreadable = @saved.is_unreadable
pub live is_example = @bench.stacks.map(it => it.length) == example_lengths

// The bench before the latest change, from which the page marks the blocks that moved.
pub var previous: Bench? = none

var history = History<Bench>.new(max_steps: 200)
pub live can_undo = @history.can_undo()
pub live can_redo = @history.can_redo()

// The choice that has just been refused, while she decides what to do about it.
pub var refusal: Refusal? = none

pub fn make(choice: Choice) {
  var next = copy @bench
  @refusal = choose(edit next, choice)
  step_to(next)
}

pub fn set_pinned(letter: Letter, blocks: [Length], is_pinned: Bool) {
  make(if is_pinned { :pin(letter, blocks) } else { :unpin(letter, blocks) })
}

// Goes ahead with the refused choice, now that she has seen what it costs.
pub fn go_ahead(offer: Offer? = none) {
  refused = @refusal.take() else return
  var next = copy @bench
  insist(edit next, refused, offer)
  step_to(next)
}

pub fn dismiss_refusal() { @refusal = none }

pub fn go_back() {
  var next = copy @bench
  if @history.undo(edit next) { save(next) }
}

pub fn go_forward() {
  var next = copy @bench
  if @history.redo(edit next) { save(next) }
}

fn step_to(next: Bench) {
  if next == @bench { return }
  @history.record(@bench)
  save(next)
}

fn save(next: Bench) {
  sentences = news(@bench, next)
  if not sentences.is_empty() { toasts.show(sentences.join(" ")) }
  @previous = @bench
  @saved.set(Job(next))
}

// Another tab has changed the bench, and going on from an older one would erase its work.
fn forget_the_past() {
  @history.clear()
  @previous = none
  @refusal = none
}
