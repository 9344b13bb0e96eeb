// Finding a sitting again after a change. Its number changes when an earlier one goes, so it's
// known by its letters too.
import ./job { Job }
import ./stack { Letter }

pub type Place { sitting: Size = 0, letters: List<Letter> = [] }

pub fn Place.first() -> Place { Place {} }

pub fn Place.new(job: Job, sitting: Size) -> Place {
  Place { sitting, letters: job.sittings[sitting].stacks.map(stack => stack.letter) }
}

// Where that sitting is now. If it has gone, this is where its lengths went, or else its neighbour.
pub fn Place.find_in(self, job: Job) -> Size {
  claim result < job.sittings.size

  homes = @letters.filter_map(letter => job.sitting_of(letter))
  if homes.has(@sitting) { return @sitting }
  homes.first() else min(@sitting, job.sittings.size - 1)
}
