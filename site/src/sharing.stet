// The search for several stacks at once. Each length picks its blocks, and whenever two want the
// same one, the search tries both giving it to one of them and denying it. That covers every
// arrangement, and leaves alone the stacks that nothing competes with.
import ./budget { Budget, OutOfSteps }
import ./length { Length }
import ./shortage { is_plainly_short }
import ./stack { Stack }
import ./supply { Supply, grain_of }

// Builds the waiting stacks beside the others, which must not share blocks as they come in. Returns
// none if no arrangement has room for them all.
pub fn fit(stacks: [Stack], supply: Supply, limit: Int, edit budget: Budget) -> List<Stack>? {
  if is_plainly_short(stacks.map(stack => stack.length), supply.sizes(), limit) { return none }

  var search = Search { supply, limit, goal: :any_arrangement }
  search.run(stacks, edit budget)
  search.best
}

// Rearranges built stacks to use the fewest blocks in all, or the fewest that its budget finds.
pub fn economize(stacks: [Stack], supply: Supply, limit: Int, edit budget: Budget) -> List<Stack> {
  var search = Search { supply, limit, goal: :fewer_blocks_than(block_count(stacks)) }
  search.run(stacks, edit budget) catch OutOfSteps(_) {}
  search.best else stacks
}

pub fn block_count(stacks: [Stack]) -> Int { stacks.sum(stack => stack.blocks.size) }

// A stack during the search. Its blocks include all that it's been given, and none that it's been
// denied or that another has been given.
data Bid { stack: Stack, given: List<Length>, denied: List<Length> = [], picked_at: Int = 0 }

type Goal = any_arrangement | fewer_blocks_than(Int)

type Search { supply: Supply, limit: Int, goal: Goal, best: List<Stack>? = none, picks: Int = 0 }

fn Search.run(edit self, stacks: [Stack], edit budget: Budget) {
  var bids = stacks.map(stack => Bid { stack, given: stack.pins })
  for at, stack in stacks {
    if stack.is_built() and @goal is :any_arrangement { continue }
    if not @pick(edit bids, at, edit budget) { return }
  }

  @settle(bids, edit budget)
}

fn Search.settle(edit self, take bids: List<Bid>, edit budget: Budget) {
  while @is_promising(bids) {
    (block, bidder) = finest_dispute(bids) else return @keep(bids.map(bid => bid.stack))
    if @after_giving(bids, block, bidder, edit budget) is some(next) { @settle(next, edit budget) }
    if not @is_promising(bids) { return }

    bids[bidder].denied.push(block)
    if not @pick(edit bids, bidder, edit budget) { return }
  }
}

// When blocks are being counted, each bid is as short as it can be, so settling can only add more.
fn Search.is_promising(self, bids: [Bid]) -> Bool {
  match @goal {
    :any_arrangement => @best is none
    :fewer_blocks_than(count) => bids.sum(bid => bid.stack.blocks.size) < count
  }
}

fn Search.keep(edit self, take stacks: List<Stack>) {
  if @goal is :fewer_blocks_than(_) { @goal = :fewer_blocks_than(block_count(stacks)) }
  @best = stacks
}

// Returns none if a rival can't do without the block.
fn Search.after_giving(
  edit self,
  take bids: List<Bid>,
  block: Length,
  winner: Int,
  edit budget: Budget,
) -> List<Bid>? {
  bids[winner].given.push(block)
  for at in 0..bids.size {
    is_rival = at != winner and bids[at].stack.blocks.has(block)
    if is_rival and not @pick(edit bids, at, edit budget) { return none }
  }

  bids
}

// Chooses blocks for one bid, with as few disputes as it can. Returns false if there are none.
fn Search.pick(edit self, edit bids: List<Bid>, at: Int, edit budget: Budget) -> Bool {
  allowed = @supply.without(bids.flat_map(bid => bid.given) + bids[at].denied)
  letter = bids[at].stack.letter
  in_use = bids.filter(bid => bid.stack.letter != letter).flat_map(bid => bid.stack.blocks)

  edit bid = bids[at]
  rest = bid.stack.length - bid.given.sum()
  var room = @limit - bid.given.size
  if @goal is :fewer_blocks_than(_) {
    room = (allowed.make(rest, room, edit budget) else return false).size
    chosen = bid.stack.blocks.filter(block => not bid.given.has(block))
    if chosen.size == room and chosen.all(block => allowed.sizes().has(block)) { return true }
  }

  blocks = allowed.make_sparing(in_use, rest, room, edit budget) else return false
  bid.stack.blocks = (bid.given + blocks).sorted()
  @picks += 1
  bid.picked_at = @picks
  true
}

// The finest block that two bids want, and the bid that asked for it last. Fine blocks have the
// fewest substitutes, so a hopeless branch ends soonest if they're settled first.
fn finest_dispute(bids: [Bid]) -> (Length, Int)? {
  var seen = Set<Length>(), disputed = List<Length>()
  for block in bids.flat_map(bid => bid.stack.blocks) {
    if seen.has(block) { disputed.push(block) }
    seen.add(block)
  }

  finest = try disputed.min_by(grain_of)
  rivals = List.filled_by(bids.size, at => at).filter(at => bids[at].stack.blocks.has(finest))
  (finest, try rivals.max_by(at => bids[at].picked_at))
}
