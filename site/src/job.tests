import ./bench { Draft }
import ./helpers { bench_of, box_of, forced, mm, mms }

fn sitting(letter: Letter) -> Bench {
  stack = Stack { letter, length: mm("3"), blocks: mms("3") }
  draft = Draft { box: box_of("1 2 3 4"), limit: 2, stacks: [stack] }
  Bench.from_draft(draft) else panic("not a bench")
}

test "two sittings may use one block, but not one letter" {
  expect Job.from_sittings([sitting(0), sitting(1)]) is not none
  expect Job.from_sittings([sitting(0), sitting(1), sitting(0)]) is none
}

test "the sittings share the box, the strikes and the limit" {
  other = match each(0..3) {
    0 => forced(sitting(1), :use_box(box_of("1 2 3")))
    1 => forced(sitting(1), :strike(mm("4")))
    else => forced(sitting(1), :limit(3))
  }

  expect Job.from_sittings([sitting(0), other]) is none
}

test "an emptied sitting goes, unless it's the only one, and the rest keep their order" {
  empty = bench_of(box_of("1 2 3 4"), 2, "")
  expect Job.from_sittings([empty, sitting(2), empty, sitting(0)])?.sittings
    == [sitting(2), sitting(0)]
  expect Job.from_sittings([empty, empty]) == Job(empty)
}
