// The modules in this folder play 64 matches side by side. Each match has a lane, and a row has one
// byte from every lane, so that a loop over a row becomes a single vector instruction.
import ../state { Words }

pub const lane_count = 64
pub const row_count = state.bit_count / 8

pub type Lane = Int where 0 <= it < lane_count
pub type RowIndex = Int where 0 <= it < row_count
pub type Row = [u8; lane_count]

// A state or a snapshot for each lane. Row r has byte r of each one's words.
pub type Rows = [Row; row_count]

pub const zeros: Row = [0; lane_count]

// A mask is a row that has 255 in the lanes that it picks, and 0 in the others.
pub const every_lane: Row = [255; lane_count]

pub fn byte_of(words: Words, index: RowIndex) -> u8 {
  u8.wrap(words[index / 8] >> (8 * (index % 8)))
}

// Returns rows that have the same words in every lane.
pub fn spread(words: Words) -> Rows {
  var rows = [zeros; row_count]
  for index in 0..row_count { rows[index] = [byte_of(words, index); lane_count] }
  rows
}

pub fn words_in(all: Rows, lane: Lane) -> Words {
  var words: Words = [0; state.word_count]
  for index in 0..row_count {
    words[index / 8] |= u64(all[index][lane]) << (8 * (index % 8))
  }

  words
}

// Returns a number with a bit for each lane that isn't 0.
pub inline fn set_lanes(row: Row) -> u64 {
  var found: u64 = 0
  for lane in 0..lane_count {
    found |= if row[lane] != 0 { u64(1) << lane } else { 0 }
  }

  found
}

// Takes the bits of `picked` where the mask has them, and those of `other` elsewhere.
pub inline fn blend(mask: u8, picked: u8, other: u8) -> u8 { (picked & mask) | (other & ~mask) }

// Returns a mask of the lanes that have this number or more.
pub inline fn at_least(row: Row, least: u8) -> Row {
  var mask = zeros
  for lane in 0..lane_count {
    mask[lane] = if row[lane] >= least { 255 } else { 0 }
  }

  mask
}
