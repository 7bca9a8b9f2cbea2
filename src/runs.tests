import random
import ./helpers { full_layout, layout_of, layout_with, shuffled_entries }
import ./model
import ./state { Field }

// Returns a match in which every input is random, and so is its delay.
fn noisy_match(seed: Int, size: Size, longest_delay: u8) -> List<Frame> {
  var rng = random.new(seed), frames = List.filled(size, Frame {})
  for edit frame in frames {
    for player in 0..player_count {
      walk = game.Direction.all.get(rng.below(5))
      frame.inputs[player] = Input(walk, dash: rng.chance(0.2))
      frame.delays[player] = u8(rng.between(0, longest_delay))
    }
  }

  frames
}

test "a late input is guessed, and then put right" {
  east = Input(walk: :east)
  frames = [
    Frame { inputs: [east, Input(), Input(), Input()] },
    Frame { delays: [2, 0, 0, 0] },
    Frame { delays: [1, 0, 0, 0] },
    Frame {},
  ]

  run = with_rewinds(full_layout(), frames)
  expect run.effort == Effort { rewinds: 1, replayed_frames: 2 }
  expect run.states.map(each => game.square_of(each, 0)) == [0, 1, 1, 1, 1]

  // If its column isn't saved, the sweeper stays where the two wrong guesses took it.
  wrong = with_rewinds(layout_with(:sweeper(0, :x), 0), frames)
  expect wrong.states.map(each => game.square_of(each, 0)) == [0, 3, 3, 3, 3]
}

test "both runs agree with the plain version" (
  seed: Int,
  cuts: List<(Field, u8)>,
  frames: List<Frame>,
) {
  entries = shuffled_entries(seed, cuts)
  expect straight(frames) == model.straight(frames)
  expect with_rewinds(layout_of(entries), frames) == model.with_rewinds(entries, frames)
}

test "a match that's longer than the history agrees with the plain version" {
  longest_delay = u8(each(1, 7, 255))
  entries = shuffled_entries(1, [(:sweeper(1, :load), 2), (:world(:wind), 0)])
  frames = noisy_match(longest_delay, 400, longest_delay)
  expect with_rewinds(layout_of(entries), frames) == model.with_rewinds(entries, frames)
}

test "with every field saved, in any order, the two runs are the same" (
  seed: Int,
  size: u8,
  longest_delay: u8,
) {
  frames = noisy_match(seed, size, longest_delay)
  expect with_rewinds(layout_of(shuffled_entries(seed, [])), frames).states == straight(frames)
}

test "every input can be as late as is allowed" {
  frames = noisy_match(1, 600, 0).map(frame => Frame { ..frame, delays: [255; 4] })
  run = with_rewinds(full_layout(), frames)
  expect run.states == straight(frames) and run.effort.rewinds == 600
}

test "counting the effort gives what a run takes" (frames: List<Frame>, seed: Int, longest: u8) {
  for match_frames in [frames, noisy_match(seed, 300, longest)] {
    expect effort(match_frames) == with_rewinds(Layout.empty(), match_frames).effort
  }
}
