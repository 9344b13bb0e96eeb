// What a choice did to the stacks, since she may have built some of them already.
import ./job { Job }
import ./length { Length }
import ./stack { Letter, Stack, letter_name }
import ./wording { already_built, listed, repeats_in }

// The blocks that have joined a stack which was already on the sheet.
pub fn new_blocks(before: Job, stack: Stack) -> List<Length> {
  earlier = before.stack(stack.letter) else return []
  stack.blocks.filter(block => not earlier.blocks.has(block))
}

table Change | of_one: Str       | of_several: Str   | after_a_move: Str {
  rearranged | "was rearranged"  | "were rearranged" | "rearranged"
  freed      | "can now be made" | "can now be made" | "built"
  waiting    | "has to wait"     | "have to wait"    | "has to wait"
}

fn change_in(before: Job, stack: Stack) -> Change? {
  earlier = before.stack(stack.letter) else return if stack.is_built() { none } else { :waiting }
  if earlier.blocks == stack.blocks { return none }
  if not stack.is_built() { return :waiting }
  if earlier.is_built() { :rearranged } else { :freed }
}

// A sentence for each length that she moved, and then for each kind of change in each sitting,
// beginning with the one that's shown.
pub fn news(before: Job, after: Job, shown: Int, moved: [Letter] = []) -> List<Text> {
  var sentences = List<Text>(), elsewhere = List<Text>()
  for at, bench in after.sittings {
    for stack in bench.stacks.filter(stack => moved.has(stack.letter)) {
      more = if change_in(before, stack) is some(change) {
        ", and {change.after_a_move}"
      } else {
        ""
      }

      sentences.insert(0, "Stack {stack.name()} was moved to sitting {at + 1}{more}.")
    }

    others = bench.stacks.filter(stack => not moved.has(stack.letter))
    if at == shown {
      sentences.append(news_of(before, others, none))
    } else {
      elsewhere.append(news_of(before, others, at))
    }
  }

  sentences + elsewhere
}

fn news_of(before: Job, stacks: [Stack], elsewhere: Int?) -> List<Text> {
  Change.all.filter_map(change => {
    names = stacks.filter(stack => change_in(before, stack) == change).map(stack => stack.name())
    if names.is_empty() { return none }
    is_one = names.size == 1
    subject = "{if is_one { "Stack" } else { "Stacks" }} {listed(names)}"
    verb = if is_one { change.of_one } else { change.of_several }
    sitting = elsewhere else return "{subject} {verb}."
    built = if is_one { "was built" } else { "were built" }
    "{subject} {if change == :freed { built } else { verb }} in sitting {sitting + 1}."
  })
}

pub fn news_of_repeat(before: Job, after: Job, letter: Letter) -> Text {
  added = repeats_in(before, after)
  deed = if added.is_empty() { "is now pinned in every sitting" } else { "was repeated as {added}" }
  sentence = "Stack {letter_name(letter)} {deed}."
  if already_built(before, letter) is some(more) { "{sentence} {more}" } else { sentence }
}

pub fn news_of_plan(before: Job, after: Job, is_fewest: Bool) -> Text {
  sittings = after.sittings.size.with_noun("sitting", "sittings")
  var sentences: List<Text> = if after == before {
    ["No better plan was found, so nothing has changed.", "The job takes {sittings}."]
  } else {
    ["The job is planned in {sittings}."]
  }

  if not is_fewest {
    sentences.push("The search ran out, so fewer sittings might do.")
  }

  waiting = after.stacks().filter(stack => not stack.is_built()).map(stack => stack.name())
  if waiting.size == 1 { sentences.push("Stack {waiting[0]} still waits.") }
  if waiting.size > 1 { sentences.push("Stacks {listed(waiting)} still wait.") }
  sentences.join(" ")
}
