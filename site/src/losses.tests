import ./choice { Offer }
import ./helpers { mm, mms }

fn seven(blocks: Str, pins: Str) -> Stack {
  Stack { letter: 0, length: mm("7"), blocks: mms(blocks), pins: mms(pins) }
}

test "a stack's lost pins come before the stack, and other blocks are no loss" {
  (was, now) = (seven("3 4", "3 4"), seven("", "4"))
  expect losses_of(was, now) == [:pins(was, mms("3")), :stack(now)]
  expect losses_of(was, seven("1 2 4", "4")) == [:pins(was, mms("3"))]
  expect losses_of(now, now) == []
}

test "pins that she gives up aren't lost, and an offer has to leave its stack built" {
  (waiting, unpinned) = (seven("", "5"), seven("", ""))
  expect losses_of(waiting, unpinned, Choice.unpin(0, mms("5"))) == []
  offer = Choice.accept(Offer { stack: seven("3 4", ""), terms: :unpin })
  expect losses_of(waiting, seven("3 4", ""), offer) == []
  expect losses_of(waiting, unpinned, offer) == [:stack(unpinned)]
}
