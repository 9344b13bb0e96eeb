// Moving a length to another sitting.
import ./arrange { arranged_with }
import ./bench { Bench, Draft }
import ./choice { effect_of, with_blocks_from }
import ./job { Job }
import ./length { Length }
import ./losses { Effect, losses_of }
import ./meaning { has_received }
import ./stack { Letter, Stack }

// `to` is the number of sittings, for a new one. An offer gives the blocks to build it from there.
pub data Move { letter: Letter, to: Size, blocks: List<Length> = [] }

// There's an effect for each sitting, and then one for a new sitting.
pub fn effects_of_move(job: Job, move: Move) -> List<Effect> {
  claim meaning.is_carried_out(job, :move(move), result)

  benches = job.sittings + [new_sitting(job)]
  stack = job.stack(move.letter) else panic("no such stack")
  if benches[move.to].has(move.letter) { panic("it's in that sitting already") }
  arrival = if move.blocks.is_empty() { stack } else { Stack { ..stack, blocks: move.blocks } }
  List.filled_by(benches.size, at => {
    bench = benches[at]
    if at == move.to { return received(bench, arrival) }
    if bench.has(move.letter) {
      effect_of(:remove(move.letter), bench, job)
    } else {
      Effect { bench }
    }
  })
}

// A sitting with no lengths yet, which has the job's box, strikes and limit.
fn new_sitting(job: Job) -> Bench {
  claim meaning.is_new_sitting(job, result)

  draft = Draft { ..job.sittings[0].draft(), stacks: [] }
  Bench.from_draft(draft) else panic("an empty sitting broke a rule")
}

// What a sitting becomes when a length joins it, and what that length loses.
fn received(bench: Bench, arrival: Stack) -> Effect {
  claim has_received(bench, arrival, result)

  found = arranged_with(bench.draft(), arrival)
  placed = found[bench.stacks.size]
  pins = arrival.pins.filter(pin => placed.pins.has(pin))
  stacks = with_blocks_from(found, bench.stacks + [Stack { ..arrival, pins }])
  after = Bench.from_draft(Draft { ..bench.draft(), stacks }) else panic("the search broke a rule")
  for at, was in bench.stacks {
    if was.is_built() and not stacks[at].is_built() { panic("a move cost another stack") }
  }

  Effect { bench: after, losses: losses_of(arrival, stacks[bench.stacks.size]) }
}
