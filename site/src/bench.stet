// Everything that's on the technician's bench in one sitting, and the rules that it always keeps.
import json { Json }
import ./block_set { BlockSet, has_repeats }
import ./length { Length }
import ./stack { Letter, Stack }

pub const max_limit = 10

// The most blocks that a stack may have.
pub type Limit = Int where 1 <= it <= max_limit

pub type Bench {
  pub readonly box: BlockSet,
  pub readonly struck: List<Length>,
  pub readonly limit: Limit,
  pub readonly stacks: List<Stack>,
}
  // Every stack adds up exactly to its length, within the limit.
  claim every stack in @stacks {
    stack.blocks.is_empty() or stack.blocks.sum() == stack.length
  }
  claim every stack in @stacks { stack.blocks.size <= @limit }
  // No block appears twice, in one stack or in two.
  claim every stack in @stacks {
    every i in 0..stack.blocks.size {
      every j in 0..i { stack.blocks[i] != stack.blocks[j] }
    }
  }
  // allow(slow-guard): There are at most 26 stacks.
  claim every i in 0..@stacks.size {
    every j in 0..i {
      every block in @stacks[i].blocks { not @stacks[j].blocks.has(block) }
    }
  }
  // Every block that appears is from the box, and isn't struck out.
  // allow(slow-guard): A box has at most 200 blocks.
  claim every stack in @stacks {
    every block in stack.blocks { @box.has(block) and not @struck.has(block) }
  }
  // A stack has all of its pinned blocks.
  claim every stack in @stacks {
    every pin in stack.pins { stack.blocks.is_empty() or stack.blocks.has(pin) }
  }
  // A waiting length's pins are drawn in its sum, so they keep the same rules as a stack's blocks.
  claim every stack in @stacks {
    every i in 0..stack.pins.size {
      every j in 0..i { stack.pins[i] != stack.pins[j] }
    }
  }
  // allow(slow-guard): There are at most 26 stacks.
  claim every i in 0..@stacks.size {
    every j in 0..@stacks.size {
      every pin in @stacks[i].pins { i == j or not @stacks[j].holds(pin) }
    }
  }
  // allow(slow-guard): A box has at most 200 blocks.
  claim every stack in @stacks {
    every pin in stack.pins { @box.has(pin) and not @struck.has(pin) }
  }
  // A letter names one stack.
  // allow(slow-guard): There are at most 26 stacks.
  claim every i in 0..@stacks.size {
    every j in 0..i { @stacks[i].letter != @stacks[j].letter }
  }

// A saved bench is only read back if it keeps those rules.
pub Bench is Json

// The rules as she sees them. Each figure above a total, even a waiting one, is a block that she
// can take from the box, and is written nowhere else on the sheet.
pub proof fn each_figure_is_its_own_block(bench: Bench, column: Int, line: Int) {
  require 0 <= column < bench.stacks.size and 0 <= line < bench.stacks[column].figures().size

  spec block = bench.stacks[column].figures()[line]
  claim bench.box.blocks().has(block) and not bench.struck.has(block)
  claim every i in 0..bench.stacks.size {
    figures = bench.stacks[i].figures()
    every j in 0..figures.size { figures[j] != block or (i == column and j == line) }
  }
}

// A bench that's being worked out, and may break the rules.
pub data Draft { box: BlockSet, struck: List<Length> = [], limit: Limit, stacks: List<Stack> = [] }

pub fn Bench.new(box: BlockSet, limit: Limit) -> Bench {
  Bench { box, struck: [], limit, stacks: [] }
}

// The search's stacks can only reach a bench through here, so no slip in it can break a rule.
pub fn Bench.from_draft(draft: Draft) -> Bench? {
  claim if result is some(bench) { identical(bench.draft(), draft) }

  if not draft.stacks.all(stack => draft.allows(stack)) { return none }
  if not are_all_apart(draft.stacks) { return none }
  Bench { box: draft.box, struck: draft.struck, limit: draft.limit, stacks: draft.stacks }
}

// A saved bench is tested against the claims alone, so that check mustn't know a rule that they
// lack.
pub proof fn every_bench_passes_the_check(bench: Bench) {
  claim Bench.from_draft(bench.draft()) is not none
}

pub fn Bench.draft(self) -> Draft {
  Draft { box: @box, struck: @struck, limit: @limit, stacks: @stacks }
}

pub fn Bench.has(self, letter: Letter) -> Bool { @stacks.any(stack => stack.letter == letter) }

pub fn Bench.stack(self, letter: Letter) -> Stack? {
  @stacks.first_where(stack => stack.letter == letter)
}

pub fn Bench.holder(self, block: Length) -> Stack? {
  @stacks.first_where(stack => stack.holds(block))
}

pub fn Bench.held_by_others(self, letter: Letter) -> List<Length> {
  @stacks.filter(stack => stack.letter != letter).flat_map(stack => stack.blocks + stack.pins)
}

// Replaces the stack that has the same letter.
pub fn Draft.put(edit self, take stack: Stack) {
  if @stacks.find_where(it => it.letter == stack.letter) is some(at) { @stacks[at] = stack }
}

pub fn Draft.is_usable(self, block: Length) -> Bool { @box.has(block) and not @struck.has(block) }

// Whether a stack keeps the rules when it's taken by itself.
pub fn Draft.allows(self, stack: Stack) -> Bool {
  if not stack.pins.all(pin => @is_usable(pin)) or has_repeats(stack.pins) { return false }
  if not stack.is_built() { return true }

  stack.blocks.size <= @limit
    and stack.blocks.sum() == stack.length
    and stack.blocks.all(block => @is_usable(block))
    and stack.pins.all(pin => stack.blocks.has(pin))
    and not has_repeats(stack.blocks)
}

fn are_all_apart(stacks: [Stack]) -> Bool {
  claim result == every i in 0..stacks.size {
    every j in 0..i { are_apart(stacks[i], stacks[j]) }
  }

  for i in 0..stacks.size {
    for j in 0..i {
      if not are_apart(stacks[i], stacks[j]) { return false }
    }
  }

  true
}

fn are_apart(one: Stack, other: Stack) -> Bool {
  one.letter != other.letter
    and not one.blocks.any(block => other.holds(block))
    and not one.pins.any(pin => other.holds(pin))
}
