// Which bits the moves carry, and why that packs and restores as the plain layout does.
part of layout

// The mask is the same for every lane, and has no place that's filled from another lane.
spec fn is_valid_mask(mask: u32, turn: Turn) -> Bool {
  mask == mask.rotate_left(8) and mask & 0xff & ~u32(0xff).rotate_left(Int(turn)) == 0
}

spec fn Move.is_valid(self) -> Bool { is_valid_mask(@mask, @turn) }

// Whether it takes this bit of a state to bit k of the row that it makes.
spec fn Move.carries(self, bit: Bit, k: BitOfByte) -> Bool {
  bit / 8 == @source and has_bit(@mask, k) and (bit % 8 + @turn) % 32 == k
}

spec fn carry(moves: [Move], bit: Bit, k: BitOfByte) -> Bool {
  any move in moves { move.carries(bit, k) }
}

// Whether these moves carry just the pairs that end in this row.
spec fn make(moves: [Move], pairs: [Pair], target: RowIndex) -> Bool {
  opaque

  (every move in moves { move.is_valid() })
    and every bit: Bit, k: BitOfByte { carry(moves, bit, k) == pairs.has((bit, 8 * target + k)) }
}

spec fn all_follow<n>(recipes: [Recipe<n>], pairs: [Pair]) -> Bool {
  every recipe in recipes { make(recipe.moves, pairs, recipe.target) }
}

spec fn covers<n>(recipes: [Recipe<n>], index: Int) -> Bool {
  any recipe in recipes { recipe.target == index }
}

// Whether it has the right recipes for the first `count` rows.
spec fn Shuffle.follows(self, pairs: [Pair], count: Int) -> Bool {
  all_follow(@ones, pairs)
    and all_follow(@twos, pairs)
    and all_follow(@threes, pairs)
    and all_follow(@fours, pairs)
    and all_follow(@eights, pairs)
    and every index: RowIndex {
      index >= count
        or covers(@ones, index)
        or covers(@twos, index)
        or covers(@threes, index)
        or covers(@fours, index)
        or covers(@eights, index)
    }
}

// Whether no two pairs end in the same bit.
spec fn end_apart(pairs: [Pair]) -> Bool {
  every later in 0..pairs.size {
    every earlier in 0..later { pairs[earlier].1 != pairs[later].1 }
  }
}

spec fn reversed(pairs: [Pair]) -> [Pair] { pairs.map(pair => (pair.1, pair.0)) }

spec fn Move.taken(self, byte: u8) -> u8 { u8.wrap(u32(byte).rotate_left(Int(@turn)) & @mask) }

spec fn gathered(moves: [Move], from: Rows, lane: Lane) -> u8 {
  last = moves.last() else return 0
  gathered(moves[..moves.size - 1], from, lane) | last.taken(from[last.source][lane])
}

spec fn lane_has(from: Rows, lane: Lane, bit: Bit) -> Bool { has_bit(from[bit / 8][lane], bit % 8) }

spec fn is_shuffled(row: Row, index: RowIndex, from: Rows, pairs: [Pair]) -> Bool {
  opaque

  every lane: Lane, k: BitOfByte {
    has_bit(row[lane], k) == any bit: Bit {
      pairs.has((bit, 8 * index + k)) and lane_has(from, lane, bit)
    }
  }
}

proof fn filling(byte: u8, to: BitOfByte) {
  spec fuller = byte | (u8(1) << to)
  claim has_bit(byte, to) or fuller.count_ones() == byte.count_ones() + 1 by bits
  claim every k in 0..8 { has_bit(fuller, k) == (has_bit(byte, k) or k == to) } by bits
}

proof fn widening(mask: u32, turn: Turn, to: BitOfByte) {
  spec wider = mask | (u32(0x0101_0101) <<% to)
  claim if is_valid_mask(mask, turn) and (to + 32 - turn) % 32 < 8 {
    is_valid_mask(wider, turn)
  } by bits

  claim every k in 0..8 { has_bit(wider, k) == (has_bit(mask, k) or k == to) } by bits
}

proof fn padding(moves: [Move], padded: [Move], pairs: [Pair], target: RowIndex) {
  require make(moves, pairs, target), moves.is_prefix_of(padded)
  require every at in moves.size..padded.size { padded[at].mask == 0 }
  claim make(padded, pairs, target)
}

proof fn rotating_a_quad(move: Move, so_far: u32, quad: u32) {
  require move.is_valid()

  spec made = so_far | (quad.rotate_left(Int(move.turn)) & move.mask)
  claim every lane: Lane {
    byte_in(made, lane) == byte_in(so_far, lane) | move.taken(byte_in(quad, lane))
  }

  prove every lane: Lane {
    byte_in(made, lane) == byte_in(so_far, lane) | move.taken(byte_in(quad, lane))
  } by {
    rotating_by_bits(move.mask, move.turn, so_far, quad, u8(lane % 4))
  }
}

proof fn rotating_by_bits(mask: u32, turn: Turn, so_far: u32, quad: u32, k: u8) {
  require is_valid_mask(mask, turn), k < 4

  spec made = so_far | (quad.rotate_left(Int(turn)) & mask)
  spec taken = u8.wrap(u32(u8.wrap(quad >> (8 * k))).rotate_left(Int(turn)) & mask)
  claim u8.wrap(made >> (8 * k)) == u8.wrap(so_far >> (8 * k)) | taken

  spec (window, turned) = (u32(0xff).rotate_left(Int(turn)), quad.rotate_left(Int(turn)))
  spec alone = u32(u8.wrap(quad >> (8 * k))).rotate_left(Int(turn))
  prove u8.wrap(mask >> (8 * k)) == u8.wrap(mask)
  combining(so_far, turned, mask, k)
  masking(u8.wrap(turned >> (8 * k)), alone, window, mask)
}

proof fn combining(a: u32, b: u32, c: u32, k: u8) {
  require k < 4
  claim u8.wrap((a | (b & c)) >> (8 * k))
    == u8.wrap(a >> (8 * k)) | (u8.wrap(b >> (8 * k)) & u8.wrap(c >> (8 * k))) by bits
}

proof fn masking(byte: u8, alone: u32, window: u32, mask: u32) {
  require byte & u8.wrap(window) == u8.wrap(alone), mask & 0xff & ~window == 0
  claim byte & u8.wrap(mask) == u8.wrap(alone & mask) by bits
}

proof fn taking(move: Move, so_far: u8, byte: u8, k: BitOfByte) {
  require move.is_valid()

  spec from = (k + 32 - move.turn) % 32
  claim has_bit(so_far | move.taken(byte), k)
    == (has_bit(so_far, k) or (has_bit(move.mask, k) and from < 8 and has_bit(byte, from))) by bits
}

proof fn gathering(moves: [Move], from: Rows, lane: Lane, k: BitOfByte) {
  require every move in moves { move.is_valid() }
  claim has_bit(gathered(moves, from, lane), k)
    == any bit: Bit { carry(moves, bit, k) and lane_has(from, lane, bit) }

  if moves.last() is some(last) {
    spec earlier = moves[..moves.size - 1]
    gathering(earlier, from, lane, k)
    taking(last, gathered(earlier, from, lane), from[last.source][lane], k)

    spec at = (k + 32 - last.turn) % 32

    prove if at < 8 {
      lane_has(from, lane, 8 * last.source + at) == has_bit(from[last.source][lane], at)
    }
  }
}

proof fn following(moves: [Move], pairs: [Pair], target: RowIndex, from: Rows, row: Row) {
  require make(moves, pairs, target), every lane: Lane { row[lane] == gathered(moves, from, lane) }
  claim is_shuffled(row, target, from, pairs)

  prove every lane: Lane, k: BitOfByte {
    has_bit(row[lane], k) == any bit: Bit {
      pairs.has((bit, 8 * target + k)) and lane_has(from, lane, bit)
    }
  } by {
    gathering(moves, from, lane, k)
  }
}

proof fn shuffling_a_lane(pairs: [Pair], from: Rows, made: Rows, lane: Lane) {
  require every index: RowIndex { is_shuffled(made[index], index, from, pairs) }
  claim every to: Bit {
    state_in(made, lane).has(to)
      == any bit: Bit { pairs.has((bit, to)) and state_in(from, lane).has(bit) }
  } by {
    rows.bits_in_lane(from, lane)
    rows.bits_in_lane(made, lane)
    unfold is_shuffled(made[to / 8], to / 8, from, pairs)
    prove has_bit(made[to / 8][lane], to % 8) == any bit: Bit {
      pairs.has((bit, 8 * (to / 8) + to % 8)) and lane_has(from, lane, bit)
    }
  }
}

proof fn packing_a_lane(layout: Layout, places: [Pair], games: Rows, snapshots: Rows, lane: Lane) {
  require every bit: Bit, place: Bit { places.has((bit, place)) == layout.puts(bit, place) }
  require every index: RowIndex { is_shuffled(snapshots[index], index, games, places) }

  spec expected = layout.packed(state_in(games, lane))
  claim state_in(snapshots, lane) == expected

  shuffling_a_lane(places, games, snapshots, lane)
  prove every place: Bit { state_in(snapshots, lane).has(place) == expected.has(place) }
  state.bits_decide(state_in(snapshots, lane), expected)
}

proof fn unpacking_a_lane(
  layout: Layout,
  places: [Pair],
  snapshots: Rows,
  loaded: Rows,
  lane: Lane,
  game: State,
) {
  require every bit: Bit, place: Bit { places.has((bit, place)) == layout.puts(bit, place) }
  require every index: RowIndex {
    is_shuffled(loaded[index], index, snapshots, reversed(places))
  }

  require state_in(snapshots, lane) == layout.packed(game)
  claim every bit: Bit {
    state_in(loaded, lane).has(bit) == (layout.saves(bit) and game.has(bit))
  }

  prove every bit: Bit, place: Bit {
    reversed(places).has((place, bit)) == places.has((bit, place))
  }

  shuffling_a_lane(reversed(places), snapshots, loaded, lane)
}

proof fn blending(mask: u8, picked: u8, other: u8, k: BitOfByte) {
  claim has_bit(rows.blend(~mask, picked, other), k)
    == if has_bit(mask, k) { has_bit(other, k) } else { has_bit(picked, k) } by bits
}

proof fn loading_a_lane(
  layout: Layout,
  loaded: Rows,
  before: Rows,
  after: Rows,
  lane: Lane,
  game: State,
) {
  require every bit: Bit {
    state_in(loaded, lane).has(bit) == (layout.saves(bit) and game.has(bit))
  }

  require every index: RowIndex {
    after[index][lane]
      == rows.blend(~byte_of(layout.left_out, index), loaded[index][lane], before[index][lane])
  }

  spec expected = layout.restored(game, state_in(before, lane))
  claim state_in(after, lane) == expected

  rows.bits_in_lane(loaded, lane)
  rows.bits_in_lane(before, lane)
  rows.bits_in_lane(after, lane)
  prove every bit: Bit { state_in(after, lane).has(bit) == expected.has(bit) } by {
    blending(
      byte_of(layout.left_out, bit / 8),
      loaded[bit / 8][lane],
      before[bit / 8][lane],
      bit % 8,
    )
  }

  state.bits_decide(state_in(after, lane), expected)
}
