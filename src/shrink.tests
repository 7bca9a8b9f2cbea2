import ./bots
import ./helpers { layout_of, layout_with, shuffled_entries }
import ./model
import ./state { Field }

const ample = 1_000_000

fn shrunk(layout: Layout, frames: [Frame], budget: Size) -> Reproduction {
  desync = compare.check(layout, frames).desync else panic("the match doesn't fail")
  shrink(layout, frames, desync, budget)
}

// The plain version, which puts every candidate through both runs, one at a time.
type PlainShrinker { layout: Layout, frames: List<Frame>, desync: Desync, budget: Int }

fn PlainShrinker.run(edit self) -> Reproduction {
  @cut_tail()
  _ = @attempt(@frames.map(frame => Frame { ..frame, delays: [1, 0, 0, 0] }))
  @cut_tail()
  while @budget > 0 and @try_every_length() {}
  Reproduction { frames: @frames, desync: @desync, is_minimal: @budget > 0 }
}

fn PlainShrinker.try_every_length(edit self) -> Bool {
  var kept_any = false, length = @frames.size
  while length > 0 {
    for kind in edits {
      if @try_everywhere(kind, length) { kept_any = true }
    }

    length = if length == 1 { 0 } else { min(length.ceil_div(2), @frames.size) }
  }

  kept_any
}

fn PlainShrinker.try_everywhere(edit self, kind: Edit, length: Size) -> Bool {
  var kept_any = false, start = 0
  while start < @frames.size and @budget > 0 {
    end = min(start + length, @frames.size)
    if is_worth_trying(@frames, start, end, kind) and @attempt(edited(@frames, start, end, kind)) {
      @cut_tail()
      kept_any = true
    } else {
      start = end
    }
  }

  kept_any
}

fn PlainShrinker.cut_tail(edit self) {
  var end = @desync.frame + 1
  for at, frame in @frames.first_items(@desync.frame + 1) {
    for delay in frame.delays { end = max(end, at + delay) }
  }

  @frames.truncate(end)
  if @desync.frame + 1 < @frames.size { _ = @attempt(copy @frames[..@desync.frame + 1]) }
}

fn PlainShrinker.attempt(edit self, take candidate: List<Frame>) -> Bool {
  verdict = compare.check(@layout, candidate)
  @budget -= 2 * (candidate.size + 1) + verdict.effort.replayed_frames
  found = verdict.desync else return false
  if found.field != @desync.field { return false }

  @frames = candidate
  @desync = found
  true
}

fn expect_same_as_plain(layout: Layout, frames: [Frame], budget: Size) {
  desync = compare.check(layout, frames).desync else return
  var plain = PlainShrinker { layout, frames, desync, budget }
  expect shrink(layout, frames, desync, budget) == plain.run()
}

test "the reproduction is the plain version's, whatever the budget" (
  seed: Int,
  cuts: List<(Field, u8)>,
  max_delay: bots.Lag,
  budget: u16,
) {
  layout = layout_of(shuffled_entries(seed, cuts.first_items(2)))
  expect_same_as_plain(layout, bots.make_match(seed, 1, 60, max_delay), budget)
}

test "a reproduction that needs more stretches than there are lanes is the plain version's" {
  set_time_limit(120s)
  (field, width) = each((Field.sweeper(1, :score), 6), (:world(:clock), 7))
  expect_same_as_plain(
    layout_with(field, width),
    bots.make_match(1, 1, 2000, 8),
    each(90_000, ample),
  )
}

test "a reproduction is the plain version's when a left-out field rests through many rewinds" {
  layout = layout_with(each(Field.sweeper(1, :x), :sweeper(3, :y), :sweeper(1, :score)), 0)
  frames = List.filled(9, Frame { delays: [1, 0, 0, 0] }) + bots.make_match(1, each(1..4), 90, 3)
  expect_same_as_plain(layout, frames, ample)
}

test "an edit is worth trying just if it changes the frame" (frame: Frame, kind: Edit) {
  for each_frame in [frame, Frame { inputs: frame.inputs }, Frame {}] {
    changes = simplified(each_frame, kind) != each_frame
    expect is_worth_trying([each_frame], 0, 1, kind) == changes
  }
}

test "an edit's cost can be had from the frames around it" (
  seed: Int,
  max_delay: bots.Lag,
  start: u8,
  length: u8,
  kind: Edit,
) {
  frames = bots.make_match(seed, 1, 300, max_delay)
  end = min(Int(start) + length, frames.size)
  expect Meter(frames).cost_after(frames, start, end, kind)
    == cost(edited(frames, start, end, kind))
}

test "a clock of four bits needs 16 idle frames, and one late one" {
  result = shrunk(layout_with(:world(:clock), 4), bots.make_match(1, 1, 200, 8), ample)
  expect result.frames == List.filled(16, Frame {}) + [Frame { delays: [1, 0, 0, 0] }]
  expect result.desync.frame == 16 and result.is_minimal
}

test "a button that isn't saved needs one frame" {
  result = shrunk(layout_with(:sweeper(2, :held), 0), bots.make_match(1, 1, 200, 8), ample)
  expect result.frames.size == 1
  expect result.frames[0].inputs == [Input(), Input(), Input(dash: true), Input()]
}

test "a reproduction fails in the plain version too, whatever the budget" (
  seed: Int,
  cuts: List<(Field, u8)>,
  budget: u16,
) {
  entries = shuffled_entries(seed, cuts)
  frames = bots.make_match(seed, 1, 40, 6)
  original = compare.check(layout_of(entries), frames).desync else return
  result = shrink(layout_of(entries), frames, original, budget)
  expect result.frames.size <= frames.size and result.desync.field == original.field

  straight = model.straight(result.frames)
  rewound = model.with_rewinds(entries, result.frames).states
  at = result.desync.frame
  expect straight[..at] == rewound[..at]
  expect straight[at].get(original.field) != rewound[at].get(original.field)
}

test "no frame of a minimal reproduction can be dropped or made simpler" {
  (field, width) = each((Field.sweeper(0, :load), 2), (:sweeper(3, :stun), 0), (:world(:wind), 1))
  layout = layout_with(field, width)
  result = shrunk(layout, bots.make_match(1, 1, 400, 4), ample)
  expect result.is_minimal
  for at in 0..result.frames.size {
    for kind in edits {
      simpler = edited(result.frames, at, at + 1, kind)
      expect simpler == result.frames or compare.check(layout, simpler).desync is none
    }
  }
}

test "with no budget, the match is only cut short" {
  result = shrunk(layout_with(:world(:clock), 4), bots.make_match(1, 1, 200, 8), 0)
  expect result.frames.size == 17 and not result.is_minimal
}

test "a long match is emptied before its frames are tried one by one" {
  result = shrunk(layout_with(:world(:clock), 10), bots.make_match(1, 1, 1100, 2), 100_000)
  expect result.frames.all(frame => frame.inputs == [Input(); 4])
}
