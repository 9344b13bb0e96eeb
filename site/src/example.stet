// The job that a first visit shows.
import ./bench { Bench }
import ./block_set { Standard }
import ./job { Job }
import ./length { Length }
import ./request { choose }

// The last two lengths both need the 1.005 block, so one of them waits.
const lengths: List<Length> = [7_700_000, 25_000_000, 41_125_000, 2_125_000, 2_375_000]

pub fn example() -> Job {
  var start = Job(Bench(Standard.metric_87.contents(), 5))
  _ = choose(edit start, :choice(:add(lengths), 0))
  start
}

pub fn is_example(job: Job) -> Bool {
  job.sittings.size == 1 and job.stacks().map(stack => stack.length) == lengths
}
