// The page's state: the bench, and what has been done to it.
import ./bench { Bench }
import ./block_set { Standard }
import ./choice { Choice, carried_out, choose }

// The last two lengths both need the 1.005 block, so a first visit shows one of them waiting.
const example = carried_out(
  Bench(Standard.metric_87.contents(), 5),
  :add([7_700_000, 25_000_000, 41_125_000, 2_125_000, 2_375_000]),
)

pub var bench = example

pub fn make(choice: Choice) { _ = choose(edit @bench, choice) }
