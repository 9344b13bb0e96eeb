// The message after each thing that she does. It tells her what became of the stacks, since she may
// have built some of them already.
import ./job { Job }
import ./length { Length }
import ./repeat_wording { no_room_to_repeat, nothing_to_repeat, was_repeated }
import ./repeats { free_letters, letters_needed }
import ./request { Request }
import ./stack { Letter, Stack }
import ./wording { listed }

pub data News { text: Text, duration: Duration = 5s }

// A plan or a repeat has more to say than most.
const time_to_study = 10s

// A repeat that needs more letters than are left is declined with this, and isn't tried.
pub fn news_of_no_room(job: Job, request: Request) -> News? {
  :repeat(letter) = request else return none
  needed = letters_needed(job.sittings, job.stack(letter) else panic("no such stack"))
  if needed <= free_letters(job).size { return none }
  News { text: no_room_to_repeat(letter, needed) }
}

// `offer` is one that she took in the request's refusal. `shown` is a sitting of `after`.
pub fn news_of_request(
  before: Job,
  after: Job,
  shown: Int,
  request: Request,
  offer: Request? = none,
) -> News? {
  var moved = List<Letter>()
  if request is :move(move) { moved.push(move.letter) }
  if offer is some(:move(move)) { moved.push(move.letter) }

  :repeat(letter) = request else return news_of_change(before, after, shown, moved)
  if after == before { return News { text: nothing_to_repeat(letter) } }
  sentences = [was_repeated(before, after, letter)] + changes(before, after, shown, moved)
  News { text: sentences.join(" "), duration: time_to_study }
}

// Says only what became of the stacks, which is all that Undo and Redo do.
pub fn news_of_change(before: Job, after: Job, shown: Int, moved: [Letter] = []) -> News? {
  if after == before { return none }
  sentences = changes(before, after, shown, moved)
  if sentences.is_empty() { none } else { News { text: sentences.join(" ") } }
}

pub fn news_of_plan(before: Job, after: Job, is_fewest: Bool) -> News {
  sittings = after.sittings.size.with_noun("sitting", "sittings")
  var sentences: List<Text> = if after == before {
    ["No better plan was found, so nothing has changed.", "The job takes {sittings}."]
  } else {
    ["The job is planned in {sittings}."]
  }

  if not is_fewest {
    sentences.push("The search ran out, so fewer sittings might do.")
  }

  waiting = after.stacks().filter(stack => not stack.is_built()).map(stack => stack.name())
  if waiting.size == 1 { sentences.push("Stack {waiting[0]} still waits.") }
  if waiting.size > 1 { sentences.push("Stacks {listed(waiting)} still wait.") }
  News { text: sentences.join(" "), duration: time_to_study }
}

// The blocks that have joined a stack which was already on the sheet.
pub fn new_blocks(before: Job, stack: Stack) -> List<Length> {
  earlier = before.stack(stack.letter) else return []
  stack.blocks.filter(block => not earlier.blocks.has(block))
}

table Change | of_one: Str       | of_several: Str   | after_a_move: Str {
  rearranged | "was rearranged"  | "were rearranged" | "rearranged"
  freed      | "can now be made" | "can now be made" | "built"
  waiting    | "has to wait"     | "have to wait"    | "has to wait"
}

fn change_in(before: Job, stack: Stack) -> Change? {
  earlier = before.stack(stack.letter) else return if stack.is_built() { none } else { :waiting }
  if earlier.blocks == stack.blocks { return none }
  if not stack.is_built() { return :waiting }
  if earlier.is_built() { :rearranged } else { :freed }
}

// A sentence for each length that she moved, and then for each kind of change in each sitting,
// beginning with the one that's shown.
fn changes(before: Job, after: Job, shown: Int, moved: [Letter]) -> List<Text> {
  var sentences = List<Text>(), elsewhere = List<Text>()
  for at, bench in after.sittings {
    for stack in bench.stacks.filter(stack => moved.has(stack.letter)) {
      more = if change_in(before, stack) is some(change) {
        ", and {change.after_a_move}"
      } else {
        ""
      }

      sentences.insert(0, "Stack {stack.name()} was moved to sitting {at + 1}{more}.")
    }

    others = bench.stacks.filter(stack => not moved.has(stack.letter))
    if at == shown {
      sentences.append(changes_among(before, others, none))
    } else {
      elsewhere.append(changes_among(before, others, at))
    }
  }

  sentences + elsewhere
}

fn changes_among(before: Job, stacks: [Stack], elsewhere: Int?) -> List<Text> {
  Change.all.filter_map(change => {
    names = stacks.filter(stack => change_in(before, stack) == change).map(stack => stack.name())
    if names.is_empty() { return none }
    is_one = names.size == 1
    subject = "{if is_one { "Stack" } else { "Stacks" }} {listed(names)}"
    verb = if is_one { change.of_one } else { change.of_several }
    sitting = elsewhere else return "{subject} {verb}."
    built = if is_one { "was built" } else { "were built" }
    "{subject} {if change == :freed { built } else { verb }} in sitting {sitting + 1}."
  })
}
