// The modules in this folder play 64 matches side by side. Each match has a lane, and a row has one
// byte from every lane, so that a loop over a row becomes a single vector instruction.
import ../state { Bit, State, Words }

pub const lane_count = 64
pub const row_count = state.bit_count / 8

pub type Lane = Int where 0 <= it < lane_count
pub type RowIndex = Int where 0 <= it < row_count
pub type Row = [u8; lane_count]

// A state or a snapshot for each lane. Row r has byte r of each one's words.
pub type Rows = [Row; row_count]

pub const zeros: Row = [0; lane_count]

// A mask is a row that has 255 in the lanes that it picks, and 0 in the others.
pub const every_lane: Row = [255; lane_count]

pub spec fn is_mask(row: Row) -> Bool {
  every lane: Lane { row[lane] is 0 | 255 }
}

// The word that eight rows make in one lane.
pub spec fn word_in(all: [Row], lane: Lane, first: Int) -> u64 {
  require 0 <= first <= all.size - 8

  u64(all[first][lane])
    | (u64(all[first + 1][lane]) << 8)
    | (u64(all[first + 2][lane]) << 16)
    | (u64(all[first + 3][lane]) << 24)
    | (u64(all[first + 4][lane]) << 32)
    | (u64(all[first + 5][lane]) << 40)
    | (u64(all[first + 6][lane]) << 48)
    | (u64(all[first + 7][lane]) << 56)
}

pub spec fn state_in(all: Rows, lane: Lane) -> State {
  opaque

  claim every index: RowIndex { all[index][lane] == byte_of(result.words, index) } by {
    cases index
  }

  State {
    words: [
      word_in(all, lane, 0),
      word_in(all, lane, 8),
      word_in(all, lane, 16),
      word_in(all, lane, 24),
    ],
  }
}

// A lane that has a state's bytes has that state.
pub proof fn bytes_decide(all: Rows, lane: Lane, game: State) {
  require every index: RowIndex { all[index][lane] == byte_of(game.words, index) }
  claim state_in(all, lane) == game
}

pub proof fn same_bytes(a: Rows, b: Rows, lane: Lane) {
  require every index: RowIndex { a[index][lane] == b[index][lane] }
  claim state_in(a, lane) == state_in(b, lane)
}

pub proof fn bits_of_bytes(words: Words, bit: Bit) {
  claim has_bit(byte_of(words, bit / 8), bit % 8) == state.is_set(words, bit)
}

pub proof fn bits_in_lane(all: Rows, lane: Lane) {
  claim every bit: Bit {
    state_in(all, lane).has(bit) == has_bit(all[bit / 8][lane], bit % 8)
  }
}

pub fn byte_of(words: Words, index: RowIndex) -> u8 {
  u8.wrap(words[index / 8] >> (8 * (index % 8)))
}

// Returns rows that have the same words in every lane.
pub fn spread(words: Words) -> Rows {
  claim every lane: Lane { state_in(result, lane) == State { words } } by {
    bytes_decide(result, lane, State { words })
  }

  var rows = [zeros; row_count]
  for index in 0..row_count { rows[index] = [byte_of(words, index); lane_count] }
  rows
}

pub fn words_in(all: Rows, lane: Lane) -> Words {
  claim result == state_in(all, lane).words

  var words: Words = [0; state.word_count]
  for index in 0..row_count {
    words[index / 8] |= u64(all[index][lane]) << (8 * (index % 8))
  }

  words
}

// Returns a number with a bit for each lane that isn't 0.
pub inline fn set_lanes(row: Row) -> u64 {
  claim (result == 0) == every lane: Lane { row[lane] == 0 }

  var found: u64 = 0
  for lane in 0..lane_count {
    found |= if row[lane] != 0 { u64(1) << lane } else { 0 }
  }

  found
}

// Takes the bits of `picked` where the mask has them, and those of `other` elsewhere.
pub inline fn blend(mask: u8, picked: u8, other: u8) -> u8 {
  claim if mask == 0 { result == other }
  claim if mask == 255 { result == picked }

  (picked & mask) | (other & ~mask)
}

// XORs a row with another, in the lanes that the mask picks.
pub inline fn xor_row(edit row: Row, other: Row, mask: Row) {
  claim every lane: Lane { row[lane] == (old row)[lane] ^ (other[lane] & mask[lane]) }

  for lane in 0..lane_count { row[lane] ^= other[lane] & mask[lane] }
}

// Returns a mask of the lanes that have this number or more.
pub inline fn at_least(row: Row, least: u8) -> Row {
  claim every lane: Lane {
    result[lane] == if row[lane] >= least { 255 } else { 0 }
  }

  var mask = zeros
  for lane in 0..lane_count {
    mask[lane] = if row[lane] >= least { 255 } else { 0 }
  }

  mask
}

// Some work needs words and not bytes. A quad is a word that has the bytes of four lanes.
pub const quad_count = lane_count / 4

pub type QuadIndex = Int where 0 <= it < quad_count
pub type Quads = [u32; quad_count]

// A lane's byte of the quad that it's in.
pub spec fn byte_in(quad: u32, lane: Lane) -> u8 { u8.wrap(quad >> (8 * (lane % 4))) }

// Whether the first `count` quads have this row's bytes.
pub spec fn has_bytes(quads: Quads, row: Row, count: Int) -> Bool {
  every lane: Lane {
    lane / 4 >= count or byte_in(quads[lane / 4], lane) == row[lane]
  }
}

pub inline fn quad_of(row: Row, at: QuadIndex) -> u32 {
  claim every lane in 4 * at..4 * at + 4 { byte_in(result, lane) == row[lane] }

  row.load_le32(4 * at)
}

pub inline fn set_quad(edit row: Row, at: QuadIndex, quad: u32) {
  claim every lane: Lane {
    row[lane] == if lane / 4 == at { byte_in(quad, lane) } else { (old row)[lane] }
  }

  row.store_le32(4 * at, quad)
}

// Replaces the bits of one quad that the mask has.
pub inline fn blend_quad(edit row: Row, at: QuadIndex, mask: u32, picked: u32) {
  claim every lane: Lane {
    row[lane]
      == if lane / 4 == at {
        blend(byte_in(mask, lane), byte_in(picked, lane), (old row)[lane])
      } else {
        (old row)[lane]
      }
  }

  other = quad_of(row, at)
  prove every lane: Lane {
    byte_in((picked & mask) | (other & ~mask), lane)
      == blend(byte_in(mask, lane), byte_in(picked, lane), byte_in(other, lane))
  } by bits

  set_quad(edit row, at, (picked & mask) | (other & ~mask))
}

// Frames that are close together have different slots in a ring.
pub proof fn slots_differ(a: Int, b: Int, size: Int) {
  require a >= 0, b >= 0, a != b, a - size < b < a + size
  claim a % size != b % size
}
