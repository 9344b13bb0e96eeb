// What a choice, a move or a repeat does to the whole job, and when she's refused. guarantees.stet
// proves what follows from the claims here.
import ./choice { Choice, effects_of_choice }
import ./job { Job }
import ./losses { Effect, Loss }
import ./meaning { is_carried_out, keeps_the_sittings }
import ./moves { Move, effects_of_move }
import ./repeats { effects_of_repeat }
import ./stack { Letter }

// A choice is made with one sitting shown, which any new lengths join.
pub type Request = choice(Choice, shown: Int) | move(Move) | repeat(Letter)

// `effects` has one for each sitting of `before`, even if that's been emptied. After a move it
// has one more, for a new sitting.
pub type Outcome {
  pub readonly before: Job,
  pub readonly request: Request,
  pub readonly effects: List<Effect>,
  pub readonly after: Job,
}
  // Each sitting is just as she asked. Its losses are all that she would lose there, and nothing
  // that she wouldn't.
  claim is_carried_out(@before, @request, @effects)
  claim keeps_the_sittings(@effects.map(effect => effect.bench), @after)

// Nothing is refused for no reason.
pub fn Outcome.is_refused(self) -> Bool {
  claim result == any effect in @effects { effect.losses.size > 0 }

  @effects.any(effect => not effect.losses.is_empty())
}

pub data Cost { sitting: Int, loss: Loss }

// The losses as a refusal lists them. One that the sittings share, such as a strike, comes once.
pub fn Outcome.costs(self) -> List<Cost> {
  claim every effect in @effects {
    every loss in effect.losses {
      any cost in result { cost.loss == loss }
    }
  }

  claim every cost in result {
    0 <= cost.sitting < @effects.size and @effects[cost.sitting].losses.has(cost.loss)
  }

  var costs = List<Cost>()
  for sitting, effect in @effects {
    for loss in effect.losses {
      if not costs.any(cost => cost.loss == loss) { costs.push(Cost { sitting, loss }) }
    }
  }

  costs
}

// Makes a choice, unless that would cost a stack, pin or strike that she didn't ask to give up.
pub fn choose(edit job: Job, request: Request) -> Outcome {
  claim result.before == old job and result.request == request

  // A refused choice changes nothing, and an accepted one does what was asked and nothing else.
  claim if result.is_refused() { identical(job, old job) } else { job == result.after }

  outcome = outcome_of(job, request)
  if not outcome.is_refused() { job = outcome.after }
  outcome
}

// Goes ahead with a refused choice, and then takes the offer if there is one.
pub fn insist(edit job: Job, refusal: Outcome, offer: Request? = none) -> Outcome {
  // What she was told is only true of the job that it was worked out for.
  require refusal.before == job

  // It does what was asked, and costs just what was listed.
  claim job == result.after
  claim if offer is none { result == refusal }

  // An offer starts from that same outcome, and costs nothing more.
  claim if offer is some(taken) {
    result.before == refusal.after and result.request == taken and not result.is_refused()
  }

  job = refusal.after
  taken = offer else return refusal
  outcome = choose(edit job, taken)
  if outcome.is_refused() { panic("an offer didn't work") }
  outcome
}

fn outcome_of(job: Job, request: Request) -> Outcome {
  claim result.before == job and result.request == request

  effects = match request {
    :choice(choice, shown) => effects_of_choice(job, choice, shown)
    :move(move) => effects_of_move(job, move)
    :repeat(letter) => effects_of_repeat(job, letter)
  }

  benches = effects.map(effect => effect.bench)
  after = Job.from_sittings(benches) else panic("the sittings broke a rule")
  Outcome { before: job, request, effects, after }
}
