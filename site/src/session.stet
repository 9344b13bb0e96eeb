// What the page's controls do. Each works out the next job by the rules, says what happened, and
// makes that a step.
import ./choice { Choice }
import ./history
import ./length { Length }
import ./messages
import ./news { news_of_no_room, news_of_plan, news_of_request }
import ./plan { plan }
import ./request { Outcome, Request, choose, insist }
import ./saved
import ./shown
import ./stack { Letter }

// The choice that has just been refused, while she decides what to do about it.
pub var refusal: Outcome? = none

pub fn make(choice: Choice) { ask(:choice(choice, shown.sitting)) }

pub fn set_pinned(letter: Letter, blocks: [Length], is_pinned: Bool) {
  make(if is_pinned { :pin(letter, blocks) } else { :unpin(letter, blocks) })
}

pub fn ask(request: Request) {
  if news_of_no_room(saved.job, request) is some(why) { return messages.say(why) }

  var next = copy saved.job
  outcome = choose(edit next, request)
  @refusal = if outcome.is_refused() { outcome } else { none }
  if outcome.is_refused() { return }
  messages.say(news_of_request(saved.job, next, shown.sitting_in(next), request))
  history.step_to(next)
}

// Goes ahead with the refused choice, now that she has seen what it costs.
pub fn go_ahead(offer: Request? = none) {
  refused = @refusal.take() else return
  var next = copy saved.job
  _ = insist(edit next, refused, offer)
  messages.say(news_of_request(saved.job, next, shown.sitting_in(next), refused.request, offer))
  history.step_to(next)
}

pub fn dismiss_refusal() { @refusal = none }

pub fn plan_the_sittings() {
  var next = copy saved.job
  is_fewest = plan(edit next)
  messages.clear()
  messages.say(news_of_plan(saved.job, next, is_fewest))
  if next == saved.job { return }
  history.step_to(next)
  shown.switch_to(0)
}

// Another tab has changed the job, and going on from an older one would erase its work.
pub fn forget_the_past() {
  history.clear()
  @refusal = none
}
