// Why a length is waiting.
import ./bench { Bench, max_limit }
import ./budget { Budget, OutOfTime }
import ./length { Length }
import ./stack { Stack }
import ./supply { Supply }

const steps_to_explain = 2_000_000

pub type Obstacle =
  | held(block: Length, holder: Stack)
  | struck(block: Length)
  | over_limit(count: Int)
  | own_pins
  | beyond_the_box
  | undecided

// `sketch` is a stack that would make the length but for the obstacles, or is empty if none would.
pub data Diagnosis { sketch: List<Length> = [], obstacles: List<Obstacle> }

pub fn diagnose(bench: Bench, stack: Stack) -> Diagnosis {
  var budget = Budget(steps_to_explain)
  diagnose_within(bench, stack, edit budget) catch OutOfTime(_) {
    Diagnosis { obstacles: [:undecided] }
  }
}

fn diagnose_within(bench: Bench, stack: Stack, edit budget: Budget) -> Diagnosis {
  sketch = find_sketch(bench, stack, edit budget) else {
    unpinned = Supply(bench.box.blocks()).make(stack.length, max_limit, edit budget)
    return Diagnosis { obstacles: [if unpinned is none { :beyond_the_box } else { :own_pins }] }
  }

  var obstacles = sketch.filter_map(block => obstacle_at(bench, stack, block))
  if sketch.size > bench.limit { obstacles.push(:over_limit(sketch.size)) }
  if stack.is_undecided { obstacles.push(:undecided) }
  Diagnosis { sketch, obstacles }
}

// What keeps a stack from having this block, if anything does.
pub fn obstacle_at(bench: Bench, stack: Stack, block: Length) -> Obstacle? {
  if bench.struck.has(block) { return :struck(block) }
  holder = try bench.holder(block)
  if holder.letter == stack.letter { none } else { :held(block, holder) }
}

// A sketch goes over the limit only if it has to, and likewise for using struck blocks.
fn find_sketch(bench: Bench, stack: Stack, edit budget: Budget) -> List<Length>? {
  whole_box = Supply(bench.box.blocks()).without(stack.pins)
  rest = stack.length - stack.pins.sum()
  fewest = try whole_box.make(rest, max_limit - stack.pins.size, edit budget)
  room = max(fewest.size, bench.limit - stack.pins.size)

  held = bench.held_by_others(stack.letter)
  if whole_box.without(bench.struck).make_sparing(held, rest, room, edit budget) is some(blocks) {
    return (stack.pins + blocks).sorted()
  }

  with_struck = try whole_box.make_sparing(held + bench.struck, rest, room, edit budget)
  (stack.pins + with_struck).sorted()
}
