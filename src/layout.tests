import ./helpers { full_layout, layout_of, plain_restore, shuffled_entries }

test "packing, worked by hand" {
  var game = State { words: [0; 4] }
  game.set(:sweeper(3, :score), 0b11_0101)
  game.set(:world(:dust), 0xa000_0000_0000_0001)

  // The score loses its top two bits, and the dust's last four go over into the second word.
  layout = layout_of([(:sweeper(3, :score), 4), (:world(:dust), 64)])
  expect layout.pack(game).words == [0b1_0101, 0xa, 0, 0]
  expect layout.packed_bits == 68
}

test "the full layout packs in one move for each word" (game: State) {
  expect full_layout().moves.size == 4
  expect full_layout().pack(game).words == game.words
}

test "packing agrees with writing one bit at a time" (
  seed: Int,
  cuts: List<(Field, u8)>,
  game: State,
) {
  entries = shuffled_entries(seed, cuts)
  var expected: Words = [0; 4], next = 0
  for (field, width) in entries {
    for bit in 0..width {
      expected[next / 64] |= ((game.get(field) >> bit) & 1) << (next % 64)
      next += 1
    }
  }

  expect layout_of(entries).pack(game).words == expected
}

test "restoring agrees with copying one field at a time" (
  seed: Int,
  cuts: List<(Field, u8)>,
  saved: State,
  live: State,
) {
  entries = shuffled_entries(seed, cuts)
  layout = layout_of(entries)
  expect layout.restore(layout.pack(saved), live) == plain_restore(entries, saved, live)
  expect entries.all(((field, width)) => layout.saved_width(field) == width)
}
