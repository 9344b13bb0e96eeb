import ./bench { Bench, Limit }
import ./block_set { BlockSet, Standard }
import ./helpers { box_of, mms, small_micrometer }
import ./length { Length }

fn draft_of(box: BlockSet, limit: Limit, text: Str) -> Draft {
  lengths = mms(text)
  stacks = List.filled_by(lengths.size, i => Stack { letter: Letter(i), length: lengths[i] })
  Draft { box, limit, stacks }
}

fn blocks_of(draft: Draft) -> List<List<Length>> { arranged(draft).map(stack => stack.blocks) }

test "the ten micrometer lengths stand together, from the 87 blocks" {
  draft = draft_of(Standard.metric_87.contents(), 4, small_micrometer)
  stacks = arranged(draft)
  expect stacks.all(stack => stack.is_built())
  expect Bench.from_draft(Draft { ..draft, stacks }) is not none
}

test "of two lengths that need one block, the earlier gets it" {
  expect blocks_of(draft_of(box_of("1 4 9"), 2, "5 1 9")) == [mms("1 4"), [], mms("9")]
}

test "a stack that has to be rebuilt comes before a waiting length" {
  var draft = draft_of(box_of("1 4 5"), 2, "1 5")
  draft.stacks[1].blocks = mms("5")
  draft.struck = mms("5")
  expect blocks_of(draft) == [[], mms("1 4")]
}

test "a waiting length keeps its pinned block from the others" {
  var draft = draft_of(box_of("1 4 5"), 2, "50 5")
  draft.stacks[0].pins = mms("5")
  draft.stacks[1].blocks = mms("5")
  expect blocks_of(draft) == [[], mms("1 4")]
}

test "a stack is rebuilt to save a block, but not for an equal one" {
  var draft = draft_of(box_of("1 2 3 4"), 3, "5")
  for blocks in ["1 4", "2 3"] {
    draft.stacks[0].blocks = mms(blocks)
    expect blocks_of(draft) == [mms(blocks)]
  }

  draft.box = box_of("1 2 3 4 5")
  expect blocks_of(draft) == [mms("5")]
}

test "a length is undecided, and not impossible, if the search runs out of steps" {
  var draft = draft_of(box_of("1 2 3 4"), 2, "5 1")
  draft.stacks[0].blocks = mms("1 4")
  undecided = Draft { ..draft, stacks: arranged(draft, steps: 1) }
  expect states_of(undecided.stacks) == [(true, false), (false, true)]
  expect states_of(arranged(undecided)) == [(true, false), (true, false)]
}

fn states_of(stacks: [Stack]) -> List<(Bool, Bool)> {
  stacks.map(it => (it.is_built(), it.is_undecided))
}

test "if the search runs out, the free blocks go first to a stack that was standing" {
  var draft = draft_of(box_of("1 4 5 9"), 2, "1 5 9")
  draft.stacks[1].blocks = mms("5")
  draft.struck = mms("5")
  stacks = arranged(draft, steps: 1)
  expect stacks.map(stack => stack.blocks) == [[], mms("1 4"), mms("9")]
  expect states_of(stacks) == [(false, true), (true, false), (true, false)]
}

// In both of these the first search runs out, and the free blocks alone don't make that length.
test "a second try makes room for a length that the search gave up on" {
  draft = draft_of(Standard.metric_47.contents(), 5, "20.7 9.7 11.3 56.8 46.8 11.9 39.5 32.2")
  expect arranged(draft).all(stack => stack.is_built())
}

test "a second try shows that there's no room for a length that the search gave up on" {
  draft = draft_of(Standard.metric_32.contents(), 5, "23.6 13.7 11.9 14.8 37 61.4 25.9 18.8")
  waiting = arranged(draft).filter(stack => not stack.is_built())
  expect waiting.map(stack => (stack.name(), stack.is_undecided)) == [("G", false)]
}
