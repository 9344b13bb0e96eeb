// What a choice did to the stacks, since she may have built some of them already.
import ./job { Job }
import ./length { Length }
import ./stack { Stack }
import ./wording { listed }

// The blocks that have joined a stack which was already on the sheet.
pub fn new_blocks(before: Job, stack: Stack) -> List<Length> {
  earlier = before.stack(stack.letter) else return []
  stack.blocks.filter(block => not earlier.blocks.has(block))
}

table Change | of_one: Str       | of_several: Str {
  rearranged | "was rearranged"  | "were rearranged"
  freed      | "can now be made" | "can now be made"
  waiting    | "has to wait"     | "have to wait"
}

fn change_in(before: Job, stack: Stack) -> Change? {
  earlier = before.stack(stack.letter) else return if stack.is_built() { none } else { :waiting }
  if earlier.blocks == stack.blocks { return none }
  if not stack.is_built() { return :waiting }
  if earlier.is_built() { :rearranged } else { :freed }
}

// A sentence for each kind of change.
pub fn news(before: Job, after: Job) -> List<Text> {
  Change.all.filter_map(change => {
    names =
      after.stacks().filter(stack => change_in(before, stack) == change).map(stack => stack.name())
    match names.size {
      0 => none
      1 => "Stack {names[0]} {change.of_one}."
      else => "Stacks {listed(names)} {change.of_several}."
    }
  })
}
