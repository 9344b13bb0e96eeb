// The page's state: the job, and what has been done to it.
import storage
import extra/undo { History }
import ./news { news, news_of_plan, news_of_repeat }
import ./bench { Bench }
import ./block_set { Standard }
import ./choice { Choice }
import ./job { Job }
import ./length { Length }
import ./messages
import ./place { Place }
import ./plan { plan }
import ./repeats { free_letters, letters_needed }
import ./request { Outcome, Request, choose, insist }
import ./stack { Letter }
import ./wording { no_room_to_repeat, nothing_to_repeat }

// The last two lengths both need the 1.005 block, so a first visit shows one of them waiting.
const example_lengths: List<Length> = [7_700_000, 25_000_000, 41_125_000, 2_125_000, 2_375_000]

fn example() -> Job {
  var start = Job(Bench(Standard.metric_87.contents(), 5))
  _ = choose(edit start, :choice(:add(example_lengths), 0))
  start
}

live saved = storage.slot("bench", example(), area: :unsent, on.outside_change: forget_the_past())

// Earlier releases saved here. It isn't copied across as the page opens, since after a crash that
// would overwrite the newer job that's about to come back.
live inherited = storage.slot("bench", example(), on.outside_change: forget_the_past())
live has_saved = @saved.found is not none or @saved.is_unreadable

pub live job = if @has_saved { @saved.value } else { @inherited.value }
pub live is_unreadable = if @has_saved { @saved.is_unreadable } else { @inherited.is_unreadable }

pub live is_example =
  @job.sittings.size == 1 and @job.stacks().map(it => it.length) == example_lengths

var place = Place.first()
pub live shown = @place.find_in(@job)
pub live bench = @job.sittings[@shown]

// The job before the latest change, from which the page marks the blocks that moved.
pub var previous: Job? = none

var history = History<Job>.new(max_steps: 200)
pub live can_undo = @history.can_undo()
pub live can_redo = @history.can_redo()

// The choice that has just been refused, while she decides what to do about it.
pub var refusal: Outcome? = none

pub fn switch_to(sitting: Size) { @place = Place(@job, sitting) }

pub fn make(choice: Choice) { ask(:choice(choice, @shown)) }

pub fn ask(request: Request) {
  var next = copy @job
  outcome = choose(edit next, request)
  @refusal = if outcome.is_refused() { outcome } else { none }
  announce(next, [request])
  step_to(next)
}

pub fn repeat(letter: Letter) {
  before = copy @job
  needed = letters_needed(before.sittings, before.stack(letter) else panic("no such stack"))
  if free_letters(before).size < needed { return messages.say(no_room_to_repeat(letter, needed)) }
  ask(:repeat(letter))
  if @refusal is none and @job == before { messages.say(nothing_to_repeat(letter)) }
}

pub fn plan_the_sittings() {
  var next = copy @job
  is_fewest = plan(edit next)
  messages.clear()
  messages.say(news_of_plan(@job, next, is_fewest), duration: 10s)
  if next == @job { return }
  step_to(next)
  switch_to(0)
}

pub fn set_pinned(letter: Letter, blocks: [Length], is_pinned: Bool) {
  make(if is_pinned { :pin(letter, blocks) } else { :unpin(letter, blocks) })
}

// Goes ahead with the refused choice, now that she has seen what it costs.
pub fn go_ahead(offer: Request? = none) {
  refused = @refusal.take() else return
  var next = copy @job
  outcome = insist(edit next, refused, offer)
  announce(next, [refused.request, outcome.request])
  step_to(next)
}

fn moved_by(request: Request) -> List<Letter> {
  if request is :move(move) { [move.letter] } else { [] }
}

pub fn dismiss_refusal() { @refusal = none }

pub fn go_back() {
  var next = copy @job
  if not @history.undo(edit next) { return }
  announce(next)
  save(next)
}

pub fn go_forward() {
  var next = copy @job
  if not @history.redo(edit next) { return }
  announce(next)
  save(next)
}

fn step_to(next: Job) {
  if next == @job { return }
  @history.record(@job)
  save(next)
}

fn save(next: Job) {
  @previous = @job
  @place = Place(next, shown_in(next))
  @saved.set(next)
}

fn announce(next: Job, requests: [Request] = []) {
  if next == @job { return }
  sentences = news(@job, next, shown_in(next), requests.flat_map(moved_by))
  if requests is [:repeat(letter), ..] {
    messages.say(([news_of_repeat(@job, next, letter)] + sentences).join(" "), duration: 10s)
  } else if not sentences.is_empty() {
    messages.say(sentences.join(" "))
  }
}

fn shown_in(next: Job) -> Size { Place(@job, @shown).find_in(next) }

// Another tab has changed the job, and going on from an older one would erase its work.
fn forget_the_past() {
  @history.clear()
  @previous = none
  @refusal = none
}
