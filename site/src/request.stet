// What a choice does to the whole job, and when she's refused.
import ./bench { Bench }
import ./choice { Choice, effects_of_choice }
import ./job { Job }
import ./losses { Effect, Loss }
import ./meaning { is_carried_out, is_in, keeps_the_sittings, restores }
import ./moves { Move, effects_of_move }
import ./repeats { effects_of_repeat }
import ./stack { Letter, Stack }

// A choice is made with one sitting shown, which any new lengths join.
pub type Request = choice(Choice, shown: Int) | move(Move) | repeat(Letter)

// `effects` has one for each sitting of `before`, even if that's been emptied. After a move it
// has one more, for a new sitting.
pub type Outcome {
  pub readonly before: Job,
  pub readonly request: Request,
  pub readonly effects: List<Effect>,
  pub readonly after: Job,
}
  // Each sitting is just as she asked. Its losses are all that she would lose there, and nothing
  // that she wouldn't.
  claim is_carried_out(@before, @request, @effects)
  claim keeps_the_sittings(@effects.map(effect => effect.bench), @after)

// Nothing is refused for no reason.
pub fn Outcome.is_refused(self) -> Bool {
  claim result == any effect in @effects { effect.losses.size > 0 }

  @effects.any(effect => not effect.losses.is_empty())
}

pub data Cost { sitting: Int, loss: Loss }

// The losses as a refusal lists them. One that the sittings share, such as a strike, comes once.
pub fn Outcome.costs(self) -> List<Cost> {
  claim every effect in @effects {
    every loss in effect.losses {
      any cost in result { cost.loss == loss }
    }
  }

  claim every cost in result {
    0 <= cost.sitting < @effects.size and @effects[cost.sitting].losses.has(cost.loss)
  }

  var costs = List<Cost>()
  for sitting, effect in @effects {
    for loss in effect.losses {
      if not costs.any(cost => cost.loss == loss) { costs.push(Cost { sitting, loss }) }
    }
  }

  costs
}

// Makes a choice, unless that would cost a stack, pin or strike that she didn't ask to give up.
pub fn choose(edit job: Job, request: Request) -> Outcome {
  claim result.before == old job and result.request == request

  // A refused choice changes nothing, and an accepted one does what was asked and nothing else.
  claim if result.is_refused() { identical(job, old job) } else { job == result.after }

  // An accepted offer leaves its stack built.
  claim if not result.is_refused() and request is :choice(:accept(offer), _) {
    every bench in job.sittings {
      every stack in bench.stacks { stack.letter != offer.stack.letter or stack.blocks.size > 0 }
    }
  }

  // A strike and a limit take effect in every sitting, and a block stays struck until it's put
  // back.
  claim if not result.is_refused() and request is :choice(:strike(block), _) {
    every bench in job.sittings { bench.struck.has(block) }
  }

  claim if not result.is_refused() and request is :choice(:limit(limit), _) {
    every bench in job.sittings { bench.limit == limit }
  }

  claim every block in old job.sittings[0].struck {
    job.sittings[0].struck.has(block) or (request is :choice(choice, _) and restores(choice, block))
  }

  outcome = outcome_of(job, request)
  prove every bench in outcome.after.sittings { has_taken_effect(outcome, bench) } by {
    a_sitting_has_taken_effect(outcome, bench)
  }

  if not outcome.is_refused() { job = outcome.after }
  outcome
}

// What `choose` claims of one sitting, whether or not the choice was aimed at it.
spec fn has_taken_effect(outcome: Outcome, bench: Bench) -> Bool {
  was_struck = outcome.before.sittings[0].struck
  match outcome.request {
    :move(_) | :repeat(_) => every block in was_struck { bench.struck.has(block) }
    :choice(choice, _) => outcome.is_refused()
      or ((every block in was_struck { bench.struck.has(block) or restores(choice, block) })
        and match choice {
          :strike(block) => bench.struck.has(block)
          :limit(limit) => bench.limit == limit
          :accept(offer) => every stack in bench.stacks {
            stack.letter != offer.stack.letter or stack.blocks.size > 0
          }
          else => true
        })
  }
}

proof fn a_sitting_has_taken_effect(outcome: Outcome, bench: Bench) {
  require outcome.after.sittings.has(bench)
  claim has_taken_effect(outcome, bench)

  prove every at in 0..outcome.effects.size {
    has_taken_effect(outcome, outcome.effects[at].bench)
  } by {
    an_effect_has_taken_effect(outcome, at)
  }
}

proof fn an_effect_has_taken_effect(outcome: Outcome, at: Int) {
  require 0 <= at < outcome.effects.size
  claim has_taken_effect(outcome, outcome.effects[at].bench)
}

// Even if she goes ahead anyway, a length leaves its sitting only if she moves it, removes it or
// clears the sheet. A job has each letter once, so it's in no other sitting either.
pub proof fn a_length_stays_in_its_sitting(outcome: Outcome, sitting: Int, letter: Letter) {
  require 0 <= sitting < outcome.before.sittings.size
  require is_in(outcome.before.sittings[sitting], letter)

  claim is_in(outcome.effects[sitting].bench, letter) or match outcome.request {
    :move(move) => move.letter == letter
    :repeat(_) => false
    :choice(choice, _) =>
      meaning.removes(choice, letter) or outcome.effects[sitting].losses.has(:whole_sheet)
  }
}

// Even if she goes ahead anyway, no sitting is left without the stack that she repeated, or has it
// in other blocks.
pub proof fn every_sitting_has_the_repeat(outcome: Outcome, home: Bench, seen: Stack) {
  require outcome.before.sittings.has(home) and home.stacks.has(seen)
  require outcome.request == :repeat(seen.letter)

  claim every bench in outcome.after.sittings { has_it_pinned(bench, seen) }

  prove every at in 0..outcome.effects.size { has_it_pinned(outcome.effects[at].bench, seen) } by {
    a_sitting_has_the_repeat(outcome, home, seen, at)
  }
}

spec fn has_it_pinned(bench: Bench, seen: Stack) -> Bool {
  any stack in bench.stacks {
    meaning.is_alike(stack, seen) and meaning.is_pinned_whole(stack)
  }
}

proof fn a_sitting_has_the_repeat(outcome: Outcome, home: Bench, seen: Stack, at: Int) {
  require outcome.before.sittings.has(home) and home.stacks.has(seen)
  require outcome.request == :repeat(seen.letter) and 0 <= at < outcome.effects.size
  claim has_it_pinned(outcome.effects[at].bench, seen)

  prove meaning.has_taken_the_repeat(outcome.before.sittings[at], seen, outcome.effects[at])
}

// A sitting that has the stack already gains nothing and loses nothing, and no block in it moves.
pub proof fn a_repeat_spares_a_sitting_that_has_it(
  outcome: Outcome,
  home: Bench,
  seen: Stack,
  at: Int,
) {
  require outcome.before.sittings.has(home) and home.stacks.has(seen)
  require outcome.request == :repeat(seen.letter)
  require 0 <= at < outcome.before.sittings.size
  require any stack in outcome.before.sittings[at].stacks { meaning.is_alike(stack, seen) }

  spec were = outcome.before.sittings[at].stacks
  spec are = outcome.effects[at].bench.stacks
  claim outcome.effects[at].losses.size == 0 and are.size == were.size
  claim every i in 0..were.size {
    are[i].letter == were[i].letter and are[i].blocks == were[i].blocks
  }
}

// Repeating a stack again at once isn't refused, and changes nothing.
pub proof fn a_second_repeat_changes_nothing(first: Outcome, second: Outcome) {
  require first.request is :repeat(_)
  require second.request == first.request and second.before == first.after

  claim not second.is_refused() and second.after == second.before

  prove every at in 0..second.effects.size {
    meaning.is_untouched(second.before.sittings[at], second.effects[at])
  } by {
    a_second_repeat_leaves_a_sitting(first, second, at)
  }
}

proof fn a_second_repeat_leaves_a_sitting(first: Outcome, second: Outcome, at: Int) {
  require first.request is :repeat(_) and 0 <= at < second.effects.size
  require second.request == first.request and second.before == first.after
  claim meaning.is_untouched(second.before.sittings[at], second.effects[at])

  :repeat(letter) = first.request else return
  home = first.before.sitting_of(letter) else return
  seen = first.before.sittings[home].stack(letter) else return
  every_sitting_has_the_repeat(first, first.before.sittings[home], seen)
  a_repeat_keeps_every_length_in_place(first, home, seen)

  // The original still has the same blocks, so the second repeat finds the first one's stacks.
  a_repeat_spares_a_sitting_that_has_it(first, first.before.sittings[home], seen, home)
  prove second.before.sittings[home] == first.effects[home].bench
  seen_again = second.before.sittings[home].stack(letter) else return
  prove meaning.is_alike(seen_again, seen) and seen_again.blocks.size > 0

  // No block is in a sitting twice, so only one of its stacks has those.
  bench = second.before.sittings[at]
  prove meaning.has_taken_the_repeat(bench, seen_again, second.effects[at])
  prove has_it_pinned(bench, seen_again)
  prove every stack in bench.stacks {
    not meaning.is_alike(stack, seen_again) or meaning.is_pinned_whole(stack)
  }
}

// A repeat doesn't add or remove a sitting, move a length or change a total.
pub proof fn a_repeat_keeps_every_length_in_place(outcome: Outcome, sitting: Int, was: Stack) {
  require outcome.request is :repeat(_)
  require 0 <= sitting < outcome.before.sittings.size
  require outcome.before.sittings[sitting].stacks.has(was)

  claim outcome.after.sittings.size == outcome.before.sittings.size
  claim any now in outcome.after.sittings[sitting].stacks {
    now.letter == was.letter and now.length == was.length
  }

  prove every at in 0..outcome.effects.size { outcome.effects[at].bench.stacks.size > 0 }
  prove outcome.after.sittings == outcome.effects.map(effect => effect.bench)
}

// Goes ahead with a refused choice, and then takes the offer if there is one.
pub fn insist(edit job: Job, refusal: Outcome, offer: Request? = none) -> Outcome {
  // What she was told is only true of the job that it was worked out for.
  require refusal.before == job

  // It does what was asked, and costs just what was listed.
  claim job == result.after
  claim if offer is none { result == refusal }

  // An offer starts from that same outcome, and costs nothing more.
  claim if offer is some(taken) {
    result.before == refusal.after and result.request == taken and not result.is_refused()
  }

  job = refusal.after
  taken = offer else return refusal
  outcome = choose(edit job, taken)
  if outcome.is_refused() { panic("an offer didn't work") }
  outcome
}

fn outcome_of(job: Job, request: Request) -> Outcome {
  claim result.before == job and result.request == request

  effects = match request {
    :choice(choice, shown) => effects_of_choice(job, choice, shown)
    :move(move) => effects_of_move(job, move)
    :repeat(letter) => effects_of_repeat(job, letter)
  }

  benches = effects.map(effect => effect.bench)
  after = Job.from_sittings(benches) else panic("the sittings broke a rule")
  Outcome { before: job, request, effects, after }
}
