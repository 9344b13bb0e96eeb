// The sitting that's on screen. It isn't saved, and switching is no step of Undo.
import ./job { Job }
import ./place { Place }
import ./saved

var place = Place.first()
pub live sitting = @place.find_in(saved.job)
pub live bench = saved.job.sittings[@sitting]

pub fn switch_to(to: Size) { @place = Place(saved.job, to) }

// The sitting that will be shown once the job has become `next`.
pub fn sitting_in(next: Job) -> Size { Place(saved.job, @sitting).find_in(next) }

// Call this just before the job becomes `next`, while the sitting can still be found in both.
pub fn follow(next: Job) { @place = Place(next, sitting_in(next)) }
