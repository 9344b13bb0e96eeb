// All of her lengths, in the sittings that they're built in. Each sitting is a bench of its own, so
// it keeps a bench's rules, though two of them may use the same block.
import json { Json }
import ./bench { Bench }
import ./meaning
import ./stack { Letter, Stack }

pub type Job { pub readonly sittings: List<Bench> }
  // There's always a sitting, and only a lone one can be empty.
  claim @sittings.size > 0
  claim every bench in @sittings { bench.stacks.size > 0 or @sittings.size == 1 }
  // They share the box, the strikes and the limit.
  // allow(slow-guard): There are at most 26 sittings.
  claim every bench in @sittings {
    bench.box == @sittings[0].box
      and bench.struck == @sittings[0].struck
      and bench.limit == @sittings[0].limit
  }
  // A letter is in just one of them.
  // allow(slow-guard): There are at most 26 stacks.
  claim every i in 0..@sittings.size {
    every j in 0..i {
      every one in @sittings[i].stacks {
        every other in @sittings[j].stacks { one.letter != other.letter }
      }
    }
  }

// A saved job is only read back if it keeps those rules. Before there were sittings, the page saved
// a bench.
pub Job is Json {
  is_saved = true
  version = 2
  fn upgrade(take old: Bench) -> Job { Job { sittings: [old] } }
}

pub fn Job.new(bench: Bench) -> Job { Job { sittings: [bench] } }

// An emptied sitting goes, unless it's the only one. Returns none if the rest break a job's rules.
pub fn Job.from_sittings(benches: [Bench]) -> Job? {
  claim if result is some(job) { meaning.keeps_the_sittings(benches, job) }

  var sittings = benches.filter(bench => bench.stacks.size > 0)
  if sittings.is_empty() { sittings.push(try benches.first()) }
  if not sittings.all(bench => shares_the_box(bench, sittings[0])) { return none }
  if not have_own_letters(sittings) { return none }
  Job { sittings }
}

pub fn shares_the_box(one: Bench, other: Bench) -> Bool {
  one.box == other.box and one.struck == other.struck and one.limit == other.limit
}

fn have_own_letters(sittings: [Bench]) -> Bool {
  claim result == every i in 0..sittings.size {
    every j in 0..i { not share_a_letter(sittings[i], sittings[j]) }
  }

  for i in 0..sittings.size {
    for j in 0..i {
      if share_a_letter(sittings[i], sittings[j]) { return false }
    }
  }

  true
}

fn share_a_letter(one: Bench, other: Bench) -> Bool {
  one.stacks.any(stack => other.has(stack.letter))
}

pub fn Job.stacks(self) -> List<Stack> { @sittings.flat_map(bench => bench.stacks) }

pub fn Job.stack(self, letter: Letter) -> Stack? {
  @sittings[try @sitting_of(letter)].stack(letter)
}

// Sittings are counted from 0 here, and from 1 on the page.
pub fn Job.sitting_of(self, letter: Letter) -> Int? {
  @sittings.find_where(bench => bench.has(letter))
}
