// The search for the sittings. It tries each length in each group in turn, and asks `sharing`
// whether that group can stand together. It only proposes the groups, and plan.stet decides.
import ./budget { Budget, OutOfSteps }
import ./length { Length }
import ./sharing { block_count }
import ./shortage { is_plainly_short }
import ./stack { Stack, max_stacks }
import ./supply { Supply }

// The stacks of one sitting. One that isn't built can't be made at all, and only holds its pins.
pub type Group = List<Stack>

// `effort` is the steps that one group gets, and `percent` is the round's share of all the steps.
// Most groups take few, and one that takes many is seldom needed, so it's put off to a later round.
data Round { effort: Int, percent: Int }

const rounds_to_fit = [
  Round { effort: 20_000, percent: 16 },
  Round { effort: 200_000, percent: 16 },
  Round { effort: 1_500_000, percent: 18 },
]

const rounds_to_economize = [
  Round { effort: 10_000, percent: 21 },
  Round { effort: 60_000, percent: 21 },
  Round { effort: 1_000_000, percent: 8 },
]

// About what it costs to try a length in a group, and to start a search of one.
const steps_to_place = 100
const steps_to_start = 3000

pub data Problem {
  supply: Supply,
  limit: Int,
  // Each of these stays together, and apart from the others.
  fixed: List<Group>,
  // These may go anywhere. Each has the fewest blocks that make it alone.
  loose: List<Stack>,
}

// `is_fewest` is false if the search ran out before it had ruled out fewer groups.
pub data Grouping { groups: List<Group>, is_fewest: Bool }

// Improves on `start`, by fewer groups and then by fewer blocks.
pub fn regrouped(problem: Problem, start: [Group], steps: Int) -> Grouping {
  var search = Search { problem, best: start, effort: rounds_to_fit[0].effort }
  fewest = fewest_by_counting(problem)
  var is_fewest = start.size <= fewest
  loose = if is_fewest { problem.loose } else { search.hardest_first() }
  for round in rounds_to_fit {
    if is_fewest { break }
    var budget = search.begin(round, steps)
    is_fewest = search.drop_groups(loose, fewest, edit budget) catch OutOfSteps(_) { false }
  }

  search.is_counting_blocks = true
  search.known.clear()
  for round in rounds_to_economize {
    var budget = search.begin(round, steps)
    search.drop_blocks(edit budget) catch OutOfSteps(_) {}
  }

  Grouping { groups: search.best, is_fewest: is_fewest or search.best.size <= fewest }
}

// Each sitting has the whole box, so several of them have no more than that many boxes would.
fn fewest_by_counting(problem: Problem) -> Int {
  stacks = problem.fixed.flat_map(group => group) + problem.loose
  lengths = stacks.filter(stack => stack.is_built()).map(stack => stack.length)
  var count = max(1, problem.fixed.size)
  for top in lengths {
    shorter = lengths.filter(length => length <= top)
    blocks = problem.supply.sizes().filter(block => block <= top)
    while is_plainly_short(shorter, blocks.flat_map(it => List.filled(count, it)), problem.limit) {
      count += 1
    }
  }

  count
}

// `group` is none if the stacks weren't found to stand together. More steps can't improve an answer
// that's final.
data Answer { group: Group?, is_final: Bool }

type Search {
  problem: Problem,
  best: List<Group>,
  effort: Int,
  is_counting_blocks: Bool = false,
  // The answer for each set of letters, which has a bit for each.
  known: Map<Int, Answer> = Map(),
  has_relied_on_a_guess: Bool = false,
}

fn Search.begin(edit self, round: Round, steps: Int) -> Budget {
  @effort = round.effort
  @known.retain((_, answer) => answer.is_final)
  Budget(steps * round.percent / 100)
}

// Returns whether it has shown that there can be no fewer.
fn Search.drop_groups(edit self, loose: [Stack], fewest: Int, edit budget: Budget) -> Bool {
  while @best.size > fewest {
    var groups = @problem.fixed + List.filled(@best.size - 1 - @problem.fixed.size, List<Stack>())
    @has_relied_on_a_guess = false
    if not @place(edit groups, loose, edit budget) { return not @has_relied_on_a_guess }
  }

  true
}

// Trying every grouping takes too long for a large job, so it first takes out two lengths at a
// time, and puts them wherever they save blocks.
fn Search.drop_blocks(edit self, edit budget: Budget) {
  for at in 0..@best.size { @best[at] = @tidied(copy @best[at], edit budget) }
  loose = @problem.loose.sorted_by(stack => -stack.length)
  loop {
    before = blocks_in(@best)
    for i, one in loose {
      for other in loose[..i] { @replace([other, copy one], edit budget) }
    }

    if blocks_in(@best) == before { break }
  }

  @replace(loose, edit budget)
}

// Takes these stacks out of the best grouping, and tries every way to put them back.
fn Search.replace(edit self, stacks: [Stack], edit budget: Budget) {
  var groups = copy @best
  for edit group in groups {
    others = group.filter(it => not stacks.any(stack => stack.letter == it.letter))
    if others.size < group.size { group = @tidied(others, edit budget) }
  }

  _ = @place(edit groups, stacks, edit budget)
}

fn Search.tidied(edit self, group: Group, edit budget: Budget) -> Group {
  tidy = @arranged(group, edit budget) else return group
  if block_count(tidy) < block_count(group) { tidy } else { group }
}

fn blocks_in(groups: [Group]) -> Int { groups.sum(group => block_count(group)) }

// A hopeless grouping fails soonest if the lengths that clash with most others are placed first.
fn Search.hardest_first(self) -> List<Stack> {
  loose = @problem.loose
  var clashes = List.filled(max_stacks, 0)
  for i, one in loose {
    for other in loose[..i] {
      if not one.figures().any(block => other.holds(block)) { continue }
      var budget = Budget(@effort)
      pair = @worked_out([other, copy one], edit budget) catch OutOfSteps(_) { continue }
      if pair is none {
        clashes[one.letter] += 1
        clashes[other.letter] += 1
      }
    }
  }

  loose.sorted_by(it => (-clashes[it.letter], -it.length))
}

// Tries every way to put `rest` in the groups. It returns true at the first that works, unless it's
// counting blocks, when it goes on for the fewest.
fn Search.place(edit self, edit groups: List<Group>, rest: [Stack], edit budget: Budget) -> Bool {
  budget.spend(steps_to_place)
  if @is_counting_blocks and blocks_in(groups) + block_count(rest) >= blocks_in(@best) {
    return false
  }

  next = rest.first() else {
    @best = groups.filter(group => not group.is_empty())
    return not @is_counting_blocks
  }

  for at in roomiest_first(groups) {
    was = copy groups[at]
    groups[at] = @arranged(was + [copy next], edit budget) else continue
    if @place(edit groups, rest[1..], edit budget) { return true }
    groups[at] = was
  }

  false
}

// One empty group is as good as another, so only the first is tried.
fn roomiest_first(groups: [Group]) -> List<Int> {
  first_empty = groups.find_where(group => group.is_empty())
  List
    .filled_by(groups.size, at => at)
    .filter(at => not groups[at].is_empty() or at == first_empty)
    .sorted_by(at => groups[at].sum(stack => stack.length))
}

// The stacks as they could stand together, if they can.
fn Search.arranged(edit self, stacks: [Stack], edit budget: Budget) -> Group? {
  letters = stacks.sum(stack => 1 << stack.letter)
  if not @known.has(letters) {
    var own = Budget(@effort)
    group = @worked_out(stacks, edit own) catch OutOfSteps(_) { none }
    @known[letters] = Answer { group, is_final: own.steps_left >= 0 }
    budget.spend(steps_to_start + @effort - own.steps_left)
  }

  if not @known[letters].is_final { @has_relied_on_a_guess = true }
  @known[letters].group
}

fn Search.worked_out(self, stacks: [Stack], edit budget: Budget) -> Group? {
  pins = stacks.flat_map(stack => stack.pins)
  if Set.of(pins).size < pins.size { return none }

  waiting = stacks.filter(stack => not stack.is_built())
  wanted = apart(stacks.filter(stack => stack.is_built()), pins)

  // A block that's too long for every length would hide a shortage.
  top = wanted.map(stack => stack.length).max() else return waiting
  too_long = @problem.supply.sizes().filter(block => block > top)
  supply = @problem.supply.without(too_long + waiting.flat_map(stack => stack.pins))
  fitted = try sharing.fit(wanted, supply, @problem.limit, edit budget)
  if not @is_counting_blocks { return fitted + waiting }
  sharing.economize(fitted, supply, @problem.limit, edit budget) + waiting
}

// Takes apart each stack that has another's pin, or an earlier one's block.
fn apart(take stacks: List<Stack>, pins: [Length]) -> List<Stack> {
  var held = Set.of(pins)
  for edit stack in stacks {
    if stack.blocks.any(block => held.has(block) and not stack.pins.has(block)) {
      stack.blocks.clear()
    }

    for block in stack.blocks { held.add(block) }
  }

  stacks
}
