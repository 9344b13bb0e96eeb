// The page's state: the bench, and what has been done to it.
import ./bench { Bench }
import ./block_set { Standard }
import ./choice { Choice, carried_out, choose }

// The last of these can't have the 1.005 block as well, so it shows the box being shared.
const example = carried_out(
  Bench(Standard.metric_87.contents(), 5),
  :add([7_700_000, 12_900_000, 20_200_000, 25_000_000, 41_125_000, 63_375_000]),
)

pub var bench = example

pub fn make(choice: Choice) { _ = choose(edit @bench, choice) }
