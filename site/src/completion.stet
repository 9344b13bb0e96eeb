// Making the rest of a stack around its pins. Each answer is the whole stack, pins included, with
// its shortest block first.
import ./budget { Budget }
import ./length { Length, longest }
import ./stack { Stack }
import ./supply { Supply }

// `room` is how many of the `others` may join the pins.
pub type Completion { length: Length, pins: List<Length>, others: Supply, room: Int }

// The pins needn't be in the supply, since the stack has them already.
pub fn Completion.new(stack: Stack, supply: Supply, limit: Int) -> Completion {
  others = supply.without(stack.pins)
  Completion { length: stack.length, pins: stack.pins, others, room: limit - stack.pins.size }
}

// Makes the stack's own length. It takes from `spared` only the blocks that it can't do without,
// and otherwise has the fewest.
pub fn Completion.exact(self, edit budget: Budget, spared: [Length] = []) -> List<Length>? {
  @with_pins(try @others.make_sparing(spared, @length - @pins.sum(), @room, edit budget))
}

// Makes the nearest length that's shorter than this one.
pub fn Completion.below(self, length: Length, edit budget: Budget) -> List<Length>? {
  pinned = @pins.sum()
  @with_pins(try @others.make_longest(1 - pinned, length - 1 - pinned, @room, edit budget))
}

// Makes the nearest length that's longer than this one.
pub fn Completion.above(self, length: Length, edit budget: Budget) -> List<Length>? {
  pinned = @pins.sum()
  @with_pins(try @others.make_shortest(length + 1 - pinned, longest - pinned, @room, edit budget))
}

fn Completion.with_pins(self, blocks: [Length]) -> List<Length> { (@pins + blocks).sorted() }
