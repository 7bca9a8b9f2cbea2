import ./bots { Lag }
import ./helpers { layout_of, layout_with, shuffled_entries }

// Narrows these fields, but leaves none out.
fn narrow_layout(seed: Int, cuts: [(Field, u8)]) -> Layout {
  layout_of(shuffled_entries(seed, cuts).map(((field, width)) => (field, max(width, 1))))
}

test "a forecast is what the rewinds find, wherever it's taken up" (
  seed: Int,
  cuts: List<(Field, u8)>,
  odd_frames: List<Frame>,
  max_delay: Lag,
  split: u8,
) {
  layout = narrow_layout(seed, cuts.first_items(3))
  for frames in [odd_frames, bots.make_match(seed, 1, 150, max_delay)] {
    var known = Forecast()
    known.follow(layout, frames.first_items(split))
    expect first_desync(layout, frames, known) == compare.check(layout, frames).desync
  }
}

test "a layout that leaves a field out is checked by rewinding" {
  layout = layout_with(:sweeper(0, :score), 0)
  frames = bots.make_match(1, each(1..9), 100, 4)
  expect first_desync(layout, frames) == compare.check(layout, frames).desync
}

test "a rewind that's replayed over by a later one does no harm" {
  layout = layout_with(:world(:clock), 3)
  var frames = List.filled(12, Frame {})
  frames[9].delays[0] = 1
  expect first_desync(layout, frames)?.frame == 9

  frames[7].delays[1] = u8(each(3, 4))
  expect first_desync(layout, frames) is none
}

test "a field that's left out isn't taken for one that's too narrow" {
  var known = Forecast()
  known.follow(layout_with(:sweeper(1, :x), 0), [Frame { delays: [1, 0, 0, 0] }; 3])
  expect known.desync is none and known.frame == 3
}

test "a match that's taken up part of the way through remembers the inputs that are on their way" {
  layout = layout_with(:world(:clock), 8)
  var frames = List.filled(260, Frame {})
  frames[256].delays[0] = 1
  frames[2].delays[3] = u8(each(254, 255))
  known = Forecast.after(frames[..256], runs.straight(frames)[256])
  expect (first_desync(layout, frames, known) is none) == (frames[2].delays[3] == 255)
}

test "a layout passes a match just if it saves the bits that the match needs" (
  seed: Int,
  cuts: List<(Field, u8)>,
  odd_frames: List<Frame>,
  max_delay: Lag,
) {
  layout = narrow_layout(seed, cuts.first_items(2))
  for frames in [odd_frames, bots.make_match(seed, 1, 40, max_delay)] {
    loses_one = have_a_bit_in_common(needed_bits(frames), layout.cleared_bits())
    expect loses_one == (compare.check(layout, frames).desync is not none)
  }
}

test "a bit is only needed in a frame that's restored and not played over" {
  var frames = List.filled(12, Frame {})
  expect needed_bits(frames) == State { words: [0; word_count] }

  frames[9].delays[0] = 1
  expect needed_bits(frames).get(:world(:clock)) == 9

  frames[6].delays[1] = u8(each(4, 5))
  expect needed_bits(frames).get(:world(:clock)) == 6
}
