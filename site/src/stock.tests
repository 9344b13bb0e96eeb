import ./helpers { bench_of, box_of, forced, mm, mms }

test "each supply leaves out just the blocks that it says" {
  // A is the 1 and B is the 2. C waits with a pin on the 3, and the 4 is struck out.
  start = bench_of(box_of("1 2 3 4 5"), 1, "1 2 9")
  bench = forced(forced(start, :pin(2, mms("3"))), :strike(mm("4")))
  expect whole(bench).sizes() == mms("1 2 3 4 5")
  expect usable(bench).sizes() == mms("1 2 3 5")
  expect unheld(bench, bench.stacks[0]).sizes() == mms("1 4 5")
  expect free(bench.draft(), bench.stacks[..2]).sizes() == mms("1 2 5")
}
