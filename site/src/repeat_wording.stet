// All that the page says of a repeat, whether in a message or in its refusal.
import ./job { Job }
import ./stack { Letter, Stack, letter_name, max_stacks }
import ./wording { listed }

pub fn not_repeated(letter: Letter) -> Text { "Stack {letter_name(letter)} wasn’t repeated" }

pub fn no_room_to_repeat(letter: Letter, needed: Int) -> Text {
  "{not_repeated(letter)}. The sheet holds {max_stacks} lengths, and has no room for {needed} more."
}

pub fn nothing_to_repeat(letter: Letter) -> Text {
  "Every sitting already has stack {letter_name(letter)}, so nothing has changed."
}

pub fn was_repeated(before: Job, after: Job, letter: Letter) -> Text {
  added = repeats_in(before, after)
  deed = if added.is_empty() { "is now pinned in every sitting" } else { "was repeated as {added}" }
  with_those_in_place("Stack {letter_name(letter)} {deed}.", before, letter)
}

pub fn would_be_repeated(before: Job, after: Job, letter: Letter) -> Text {
  with_those_in_place("It would be repeated as {repeats_in(before, after)}.", before, letter)
}

// The lengths that a repeat adds, as in "E in sitting 1 and F in sitting 3".
fn repeats_in(before: Job, after: Job) -> Text {
  places_of(after, stack => before.stack(stack.letter) is none)
}

// Goes on to name the stacks that the repeat finds in place, if there are any.
fn with_those_in_place(sentence: Str, job: Job, letter: Letter) -> Text {
  original = job.stack(letter) else panic("no such stack")
  places = places_of(job, stack => stack.letter != letter and stack.matches(original))
  if places.is_empty() { sentence } else { "{sentence} It’s already built as {places}." }
}

fn places_of(job: Job, is_wanted: fn(Stack) -> Bool) -> Text {
  var places = List<Text>()
  for at, bench in job.sittings {
    for stack in bench.stacks.filter(is_wanted) {
      places.push("{stack.name()} in sitting {at + 1}")
    }
  }

  listed(places)
}
