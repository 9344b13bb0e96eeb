// One test length, and the blocks that make it.
import json { Json }
import ./length { Length, show }

const alphabet = "ABCDEFGHIJKLMNOPQRSTUVWXYZ"
pub const max_stacks = 26

// A stack keeps its letter for as long as it's on the sheet, so the real one can be labelled.
pub type Letter = Int where 0 <= it < max_stacks

pub data Stack is Json {
  key letter: Letter,
  length: Length,
  // This is empty while the length can't be made, and is waiting.
  blocks: List<Length> = [],
  pins: List<Length> = [],
  // The length is waiting because the search ran out of steps, so it may yet be possible.
  is_undecided: Bool = false,
}

pub fn letter_name(letter: Letter) -> Text { alphabet[letter..letter + 1] }

pub fn Stack.name(self) -> Text { letter_name(@letter) }

pub fn Stack.title(self) -> Text { "{@name()} ({show(@length)})" }

pub fn Stack.is_built(self) -> Bool { not @blocks.is_empty() }

pub fn Stack.is_all_pinned(self) -> Bool { @blocks.all(block => @pins.has(block)) }

// Whether they're the same length, in exactly the same blocks.
pub fn Stack.matches(self, other: Stack) -> Bool {
  @length == other.length
    and @blocks.all(block => other.blocks.has(block))
    and other.blocks.all(block => @blocks.has(block))
}

// The blocks that are written in its sum. A waiting length has only its pinned ones.
pub fn Stack.figures(self) -> List<Length> {
  if @is_built() { @blocks } else { @pins.sorted() }
}

// A waiting length keeps its pinned blocks from the others too.
pub fn Stack.holds(self, block: Length) -> Bool { @blocks.has(block) or @pins.has(block) }
