// Packs and restores every lane's state at once. Each lane's snapshot has the same words that
// ../layout.stet would give it.
import arrays
import cpu/simd512
import ../layout { Layout }
import ../state { Bit, bit_count }
import ./rows { Row, RowIndex, Rows, blend, byte_of, lane_count, row_count }

// Processors can't rotate bytes, so this module reads a row as words of four lanes each.
const quad_count = lane_count / 4

type Turn = u32 where it < 32

// Some bits of one row, which a single rotation puts in their places in another. The mask has those
// places in each of its bytes, and so drops whatever the rotation brings in from the next lane.
data Move { source: RowIndex, turn: Turn, mask: u32 }

// The moves that make each row. Every row has a first one, even if its mask is empty.
type Shuffle {
  firsts: [Move; row_count] = [Move { source: 0, turn: 0, mask: 0 }; row_count],
  others: [List<Move>; row_count] = arrays.filled_by(_ => []),
}

pub type Packer {
  packing: Shuffle,
  unpacking: Shuffle,
  left_out: [u8; row_count],
  pub readonly saved: [u8; row_count],
}

pub fn Packer.new(layout: Layout) -> Packer {
  var packing = Shuffle {}, unpacking = Shuffle {}
  for bit in 0..bit_count {
    if layout.place_of(bit) is some(place) {
      packing.add(bit, place)
      unpacking.add(place, bit)
    }
  }

  Packer {
    packing,
    unpacking,
    left_out: arrays.filled_by(index => byte_of(layout.left_out, index)),
    saved: arrays.filled_by(index => byte_of(layout.saved, index)),
  }
}

// Has one of the target row's moves take this bit too if it can, and otherwise starts another.
fn Shuffle.add(edit self, from: Bit, to: Bit) {
  turn = u32((to % 8 - from % 8).floor_mod(32))
  move = Move { source: from / 8, turn, mask: 0x0101_0101 << (to % 8) }
  edit first = @firsts[to / 8]
  edit others = @others[to / 8]
  if first.mask == 0 {
    first = move
  } else if first.can_share(move) {
    first.mask |= move.mask
  } else if others.find_where(other => other.can_share(move)) is some(at) {
    others[at].mask |= move.mask
  } else {
    others.push(move)
  }
}

fn Move.can_share(self, other: Move) -> Bool { @source == other.source and @turn == other.turn }

inline fn Move.quad(self, from: Rows, at: Int) -> u32 {
  from[@source].load_le32(4 * at).rotate_left(Int(@turn)) & @mask
}

inline fn Shuffle.row(self, from: Rows, index: RowIndex) -> Row {
  var quads = [u32(0); quad_count], row = rows.zeros
  for at in 0..quad_count { quads[at] = @firsts[index].quad(from, at) }
  for move in @others[index] {
    for at in 0..quad_count { quads[at] |= move.quad(from, at) }
  }

  for at in 0..quad_count { row.store_le32(4 * at, quads[at]) }
  row
}

// Returns one row of the games' snapshots. Callers use each row as it comes, and don't store them.
pub inline fn Packer.packed_row(self, games: Rows, index: RowIndex) -> Row {
  @packing.row(games, index)
}

// Loads the snapshots over the live states, in the lanes that the mask `loading` picks.
pub simd fn Packer.restore(self, snapshots: Rows, edit live: Rows, loading: Row) {
  simd512.enable()
  for index in 0..row_count {
    loaded = @unpacking.row(snapshots, index)
    left_out = @left_out[index]
    edit row = live[index]
    for lane in 0..lane_count {
      row[lane] = blend(loading[lane], (row[lane] & left_out) | loaded[lane], row[lane])
    }
  }
}
