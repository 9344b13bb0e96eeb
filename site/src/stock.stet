// Which of the box's blocks a search may draw on.
import ./bench { Bench, Draft }
import ./block_set { BlockSet }
import ./length { Length }
import ./stack { Stack }
import ./supply { Supply }

// Every block, even if it's held or struck out.
pub fn whole(bench: Bench) -> Supply { Supply(bench.box.blocks()) }

// The blocks that aren't struck out, which is what a length would have in a sitting to itself.
pub fn usable(bench: Bench) -> Supply { all_but(bench.box, bench.struck) }

// The blocks that no other stack holds, even if they're struck out.
pub fn unheld(bench: Bench, stack: Stack) -> Supply {
  all_but(bench.box, bench.held_by_others(stack.letter))
}

// The blocks that aren't struck out, or held by a stack outside the group.
pub fn free(draft: Draft, group: [Stack]) -> Supply {
  outsiders = draft.stacks.filter(stack => not group.any(member => member.letter == stack.letter))
  all_but(draft.box, draft.struck + outsiders.flat_map(stack => stack.blocks + stack.pins))
}

fn all_but(box: BlockSet, blocks: [Length]) -> Supply { Supply(box.blocks()).without(blocks) }
