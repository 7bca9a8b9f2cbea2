import ./game
import ./helpers { layout_of, layout_with, shuffled_entries }
import ./model

test "any one bit is noticed, and blamed on its field" {
  bit = each(0..256)
  straight = [game.start(); 4]
  var rewound = copy straight
  rewound[2].words[bit / 64] ^= 1 << (bit % 64)
  rewound[3].words = [0; 4]

  desync = first_desync(straight, rewound) else panic("the bit was missed")
  expect desync.frame == 2
  expect desync.field.start() <= bit < desync.field.start() + desync.field.width()
}

test "a clock of three bits goes wrong at the first rewind to a frame after 7" {
  var frames = List.filled(20, Frame {})
  for at in [7, 11, 13] { frames[at].delays[2] = 3 }

  desync = check(layout_with(:world(:clock), 3), frames).desync else panic("no desync")
  expect desync.frame == 11 and desync.field == :world(:clock)
  expect desync.straight.get(desync.field) == 11 and desync.rewound.get(desync.field) == 3
}

test "without a late input, even an empty layout passes" {
  expect check(Layout.empty(), [Frame {}; 9]).desync is none
  expect check(Layout.empty(), []).desync is none
}

test "the verdict is the plain version's, and blames a field that was cut" (
  seed: Int,
  cuts: List<(Field, u8)>,
  frames: List<Frame>,
) {
  entries = shuffled_entries(seed, cuts)
  (straight, rewound) = (model.straight(frames), model.with_rewinds(entries, frames).states)
  if check(layout_of(entries), frames).desync is some(Desync { frame, field, .. }) {
    expect straight[..frame] == rewound[..frame]
    expect straight[frame].get(field) != rewound[frame].get(field)
    expect cuts.any(cut => cut.0 == field)
  } else {
    expect straight == rewound
  }
}
