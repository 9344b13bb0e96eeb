// Why a length is waiting.
import ./bench { Bench, max_limit }
import ./budget { Budget, OutOfSteps }
import ./completion { Completion }
import ./length { Length }
import ./stack { Stack }
import ./stock

const steps_to_explain = 2_000_000

// The standard boxes have taken under 60,000 steps to show that a block is needed.
const steps_for_a_block = 200_000

pub type Unavailable = held(blocks: List<Length>, holder: Stack) | struck(blocks: List<Length>)

pub type Obstacle =
  | every_way_needs(Unavailable)
  | one_way_needs(List<Unavailable>)
  | over_limit(count: Int)
  | own_pins
  | beyond_the_box
  | undecided
  | unexplained

pub fn diagnose(bench: Bench, stack: Stack) -> List<Obstacle> {
  claim every obstacle in result { agrees_with_the_sheet(obstacle, bench, stack) }

  var budget = Budget(steps_to_explain)
  diagnose_within(bench, stack, edit budget) catch OutOfSteps(_) { [:unexplained] }
}

// A reason never contradicts what she can see. The other reasons rest on the search alone.
spec fn agrees_with_the_sheet(obstacle: Obstacle, bench: Bench, stack: Stack) -> Bool {
  match obstacle {
    :every_way_needs(group) => is_as_on_the_sheet(group, bench, stack)
    :one_way_needs(groups) => groups.size > 0
      and every group in groups { is_as_on_the_sheet(group, bench, stack) }
    :over_limit(count) => count > bench.limit
    :undecided => stack.is_undecided
    else => true
  }
}

spec fn is_as_on_the_sheet(group: Unavailable, bench: Bench, stack: Stack) -> Bool {
  match group {
    :held(blocks, holder) => bench.stacks.has(holder)
      and holder.letter != stack.letter
      and blocks.size > 0
      and every block in blocks { holder.blocks.has(block) or holder.pins.has(block) }
    :struck(blocks) => blocks.size > 0 and every block in blocks { bench.struck.has(block) }
  }
}

fn diagnose_within(bench: Bench, stack: Stack, edit budget: Budget) -> List<Obstacle> {
  if find_sketch(bench, stack, edit budget) is some(sketch) {
    return obstacles_to(sketch, bench, stack)
  }

  unpinned = stock.whole(bench).make(stack.length, max_limit, edit budget)
  [if unpinned is none { :beyond_the_box } else { :own_pins }]
}

fn obstacles_to(sketch: [Length], bench: Bench, stack: Stack) -> List<Obstacle> {
  claim every obstacle in result { agrees_with_the_sheet(obstacle, bench, stack) }

  var obstacles = List<Obstacle>()
  if sketch.size > bench.limit { obstacles.push(:over_limit(sketch.size)) }

  unavailable = bench.struck + bench.held_by_others(stack.letter)
  most = max(sketch.size, bench.limit)
  needed = sketch.filter(block => unavailable.has(block) and is_needed(block, bench, stack, most))
  for group in unavailable_among(needed, bench, stack) { obstacles.push(:every_way_needs(group)) }

  others = unavailable_among(sketch.filter(block => not needed.has(block)), bench, stack)
  if not others.is_empty() { obstacles.push(:one_way_needs(others)) }

  if stack.is_undecided { obstacles.push(:undecided) }
  obstacles
}

// Whether the rest of the box is known not to make the length, with its pins, in `most` blocks.
// Each block has its own steps, so one that can't be settled doesn't cost any other reason.
fn is_needed(block: Length, bench: Bench, stack: Stack, most: Int) -> Bool {
  var budget = Budget(steps_for_a_block)
  others = stock.whole(bench).without([block])
  way = Completion(stack, others, most).exact(edit budget) catch OutOfSteps(_) { return false }
  way is none
}

fn unavailable_among(blocks: [Length], bench: Bench, stack: Stack) -> List<Unavailable> {
  claim every group in result { is_as_on_the_sheet(group, bench, stack) }

  var groups = List<Unavailable>()
  struck = blocks.filter(block => bench.struck.has(block))
  if not struck.is_empty() { groups.push(:struck(struck)) }

  for other in bench.stacks {
    held = blocks.filter(block => other.holds(block))
    if other.letter != stack.letter and not held.is_empty() { groups.push(:held(held, other)) }
  }

  groups
}

// A sketch is a stack that would make the length if nothing were in the way. It goes over the limit
// only if it has to, and likewise for using struck blocks.
fn find_sketch(bench: Bench, stack: Stack, edit budget: Budget) -> List<Length>? {
  whole = stock.whole(bench)
  fewest = try Completion(stack, whole, max_limit).exact(edit budget)
  most = max(fewest.size, bench.limit)

  held = bench.held_by_others(stack.letter)
  Completion(stack, whole.without(bench.struck), most).exact(edit budget, spared: held)
    else Completion(stack, whole, most).exact(edit budget, spared: held + bench.struck)
}
