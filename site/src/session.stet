// The page's state: the job, and what has been done to it.
import extra/undo { History }
import ./choice { Choice }
import ./job { Job }
import ./length { Length }
import ./messages
import ./news { news_of_change, news_of_no_room, news_of_plan, news_of_request }
import ./place { Place }
import ./plan { plan }
import ./request { Outcome, Request, choose, insist }
import ./saved
import ./stack { Letter }

var place = Place.first()
pub live shown = @place.find_in(saved.job)
pub live bench = saved.job.sittings[@shown]

// The job before the latest change, from which the page marks the blocks that moved.
pub var previous: Job? = none

var history = History<Job>.new(max_steps: 200)
pub live can_undo = @history.can_undo()
pub live can_redo = @history.can_redo()

// The choice that has just been refused, while she decides what to do about it.
pub var refusal: Outcome? = none

pub fn switch_to(sitting: Size) { @place = Place(saved.job, sitting) }

pub fn make(choice: Choice) { ask(:choice(choice, @shown)) }

pub fn ask(request: Request) {
  if news_of_no_room(saved.job, request) is some(why) { return messages.say(why) }

  var next = copy saved.job
  outcome = choose(edit next, request)
  @refusal = if outcome.is_refused() { outcome } else { none }
  if outcome.is_refused() { return }
  messages.say(news_of_request(saved.job, next, shown_in(next), request))
  step_to(next)
}

pub fn plan_the_sittings() {
  var next = copy saved.job
  is_fewest = plan(edit next)
  messages.clear()
  messages.say(news_of_plan(saved.job, next, is_fewest))
  if next == saved.job { return }
  step_to(next)
  switch_to(0)
}

pub fn set_pinned(letter: Letter, blocks: [Length], is_pinned: Bool) {
  make(if is_pinned { :pin(letter, blocks) } else { :unpin(letter, blocks) })
}

// Goes ahead with the refused choice, now that she has seen what it costs.
pub fn go_ahead(offer: Request? = none) {
  refused = @refusal.take() else return
  var next = copy saved.job
  _ = insist(edit next, refused, offer)
  messages.say(news_of_request(saved.job, next, shown_in(next), refused.request, offer))
  step_to(next)
}

pub fn dismiss_refusal() { @refusal = none }

pub fn go_back() {
  var next = copy saved.job
  if not @history.undo(edit next) { return }
  messages.say(news_of_change(saved.job, next, shown_in(next)))
  save(next)
}

pub fn go_forward() {
  var next = copy saved.job
  if not @history.redo(edit next) { return }
  messages.say(news_of_change(saved.job, next, shown_in(next)))
  save(next)
}

fn step_to(next: Job) {
  if next == saved.job { return }
  @history.record(saved.job)
  save(next)
}

fn save(next: Job) {
  @previous = saved.job
  @place = Place(next, shown_in(next))
  saved.set(next)
}

fn shown_in(next: Job) -> Size { Place(saved.job, @shown).find_in(next) }

// Another tab has changed the job, and going on from an older one would erase its work.
pub fn forget_the_past() {
  @history.clear()
  @previous = none
  @refusal = none
}
