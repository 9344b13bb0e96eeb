// Undo and Redo. Every change that this tab makes to the job goes through here.
import extra/undo { History }
import ./job { Job }
import ./messages
import ./news { news_of_change }
import ./saved
import ./shown

pub type Direction = undo | redo

var steps = History<Job>.new(max_steps: 200)
pub live can_undo = @steps.can_undo()
pub live can_redo = @steps.can_redo()

// The job before the latest change, from which the page marks the blocks that moved.
pub var previous: Job? = none

// Makes a change as one step, unless it changes nothing.
pub fn step_to(next: Job) {
  if next == saved.job { return }
  @steps.record(saved.job)
  save(next)
}

pub fn go(direction: Direction) {
  var next = copy saved.job
  has_moved = match direction {
    :undo => @steps.undo(edit next)
    :redo => @steps.redo(edit next)
  }

  if not has_moved { return }
  messages.say(news_of_change(saved.job, next, shown.sitting_in(next)))
  save(next)
}

pub fn clear() {
  @steps.clear()
  @previous = none
}

fn save(next: Job) {
  @previous = saved.job
  shown.follow(next)
  saved.set(next)
}
