import ./bots
import ./helpers { layout_of, layout_with, shuffled_entries }
import ./model
import ./state { Field }

const ample = 1_000_000

fn shrunk(layout: Layout, frames: [Frame], budget: Size) -> Reproduction {
  desync = compare.check(layout, frames).desync else panic("the match doesn't fail")
  shrink(layout, frames, desync, budget)
}

test "a clock of four bits needs 16 idle frames, and one late one" {
  result = shrunk(layout_with(:world(:clock), 4), bots.make_match(1, 1, 200, 8), ample)
  expect result.frames == List.filled(16, Frame {}) + [Frame { delays: [1, 0, 0, 0] }]
  expect result.desync.frame == 16 and result.is_minimal
}

test "a button that isn't saved needs one frame" {
  result = shrunk(layout_with(:sweeper(2, :held), 0), bots.make_match(1, 1, 200, 8), ample)
  expect result.frames.size == 1
  expect result.frames[0].inputs == [Input {}, Input {}, Input { dash: true }, Input {}]
}

test "a reproduction fails in the plain version too, whatever the budget" (
  seed: Int,
  cuts: List<(Field, u8)>,
  budget: u16,
) {
  entries = shuffled_entries(seed, cuts)
  frames = bots.make_match(seed, 1, 40, 6)
  original = compare.check(layout_of(entries), frames).desync else return
  result = shrink(layout_of(entries), frames, original, budget)
  expect result.frames.size <= frames.size and result.desync.field == original.field

  straight = model.straight(result.frames)
  rewound = model.with_rewinds(entries, result.frames).states
  at = result.desync.frame
  expect straight[..at] == rewound[..at]
  expect straight[at].get(original.field) != rewound[at].get(original.field)
}

test "no frame of a minimal reproduction can be dropped or made simpler" {
  (field, width) = each((Field.sweeper(0, :load), 2), (:sweeper(3, :stun), 0), (:world(:wind), 1))
  layout = layout_with(field, width)
  result = shrunk(layout, bots.make_match(1, 1, 400, 4), ample)
  expect result.is_minimal
  for at in 0..result.frames.size {
    for change in edits {
      simpler = edited(result.frames, at, at + 1, change)
      expect simpler == result.frames or compare.check(layout, simpler).desync is none
    }
  }
}

test "with no budget, the match is only cut short" {
  result = shrunk(layout_with(:world(:clock), 4), bots.make_match(1, 1, 200, 8), 0)
  expect result.frames.size == 17 and not result.is_minimal
}

test "a long match is emptied before its frames are tried one by one" {
  result = shrunk(layout_with(:world(:clock), 10), bots.make_match(1, 1, 1100, 2), 100_000)
  expect result.frames.all(frame => frame.inputs == [Input {}; 4])
}
