// What a choice did to the stacks, since she may have built some of them already.
import ./job { Job }
import ./length { Length }
import ./stack { Stack }
import ./wording { listed }

// The blocks that have joined a stack which was already on the sheet.
pub fn new_blocks(before: Job, stack: Stack) -> List<Length> {
  earlier = before.stack(stack.letter) else return []
  stack.blocks.filter(block => not earlier.blocks.has(block))
}

table Change | of_one: Str       | of_several: Str {
  rearranged | "was rearranged"  | "were rearranged"
  freed      | "can now be made" | "can now be made"
  waiting    | "has to wait"     | "have to wait"
}

fn change_in(before: Job, stack: Stack) -> Change? {
  earlier = before.stack(stack.letter) else return if stack.is_built() { none } else { :waiting }
  if earlier.blocks == stack.blocks { return none }
  if not stack.is_built() { return :waiting }
  if earlier.is_built() { :rearranged } else { :freed }
}

// A sentence for each kind of change in each sitting, beginning with the one that's shown.
pub fn news(before: Job, after: Job, shown: Int) -> List<Text> {
  var sentences = news_of(before, after.sittings[shown].stacks, none)
  for at, bench in after.sittings {
    if at != shown { sentences.append(news_of(before, bench.stacks, at)) }
  }

  sentences
}

fn news_of(before: Job, stacks: [Stack], elsewhere: Int?) -> List<Text> {
  Change.all.filter_map(change => {
    names = stacks.filter(stack => change_in(before, stack) == change).map(stack => stack.name())
    if names.is_empty() { return none }
    is_one = names.size == 1
    subject = "{if is_one { "Stack" } else { "Stacks" }} {listed(names)}"
    verb = if is_one { change.of_one } else { change.of_several }
    sitting = elsewhere else return "{subject} {verb}."
    built = if is_one { "was built" } else { "were built" }
    "{subject} {if change == :freed { built } else { verb }} in sitting {sitting + 1}."
  })
}
