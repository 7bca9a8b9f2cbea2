// What the operations on whole words do to each bit, and what follows for a restore.
part of layout

proof fn masking(a: u64, b: u64) {
  claim every k in 0..64 { has_bit(a & b, k) == (has_bit(a, k) and has_bit(b, k)) } by bits
}

proof fn rotating(word: u64, turn: Turn) {
  claim every k in 0..64 {
    has_bit(word.rotate_left(turn), k) == has_bit(word, (k + 64 - turn) % 64)
  } by bits

  claim every k in 0..64 {
    has_bit(word.rotate_right(turn), k) == has_bit(word, (k + turn) % 64)
  } by bits
}

proof fn Layout.loses_cleared_bits(self, game: State, cleared: State) {
  require every index in 0..word_count {
    cleared.words[index] == ~(@saved[index] | @left_out[index])
  }

  claim game.meets(cleared) == (@restored(game, game) != game)
}

proof fn one_more_is_set(before: Words, after: Words, bit: Bit) {
  require not is_set(before, bit)
  require every other: Bit {
    is_set(after, other) == (other == bit or is_set(before, other))
  }

  claim count_below(after, bit_count) == count_below(before, bit_count) + 1
  claim count_below(after, bit_count) <= bit_count

  prove every end in 0..=bit_count {
    count_below(after, end) == count_below(before, end) + Int(bit < end)
  }
}

// A snapshot has each saved bit in its place, and nothing else.
pub proof fn Layout.unpacking(self, game: State) {
  claim every bit: Bit {
    (any place: Bit { @puts(bit, place) and @packed(game).has(place) })
      == (@saves(bit) and game.has(bit))
  }

  claim every bit: Bit { not (@saves(bit) and @leaves_out(bit)) }
}

pub proof fn Layout.snapshots_show_saved_bits(self, a: State, b: State) {
  claim (@packed(a) == @packed(b)) == @sees_as_same(a, b)

  @unpacking(a)
  @unpacking(b)
  if @sees_as_same(a, b) { state.bits_decide(@packed(a), @packed(b)) }
}
