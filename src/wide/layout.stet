// Packs and restores every lane's state at once. Each lane's snapshot has the same words that
// ../layout.stet would give it.
import cpu/simd512
import ../array
import ../layout { Layout }
import ../state { Bit, bit_count }
import ./rows { Row, RowIndex, Rows, byte_of, lane_count, row_count }

// Processors can't rotate bytes, so this module works on words of four lanes each.
pub const quad_count = lane_count / 4

pub type Quads = [u32; quad_count]

type Turn = u32 where it < 32

// Some bits of one row, which a single rotation puts in their places in another. The mask has those
// places in each of its bytes, and so drops whatever the rotation brings in from the next lane.
data Move { source: RowIndex, turn: Turn, mask: u32 }

// All the moves that make one row. Any spare ones have an empty mask.
data Recipe<n> { target: RowIndex, moves: [Move; n] }

// A recipe for every row. They're sorted by size, so that no loop has to ask how long one is.
type Shuffle {
  ones: List<Recipe<1>> = [],
  twos: List<Recipe<2>> = [],
  threes: List<Recipe<3>> = [],
  fours: List<Recipe<4>> = [],
  eights: List<Recipe<8>> = [],
}

pub type Packer {
  packing: Shuffle,
  unpacking: Shuffle,
  listed: [u32; row_count],  // Each row's bits that a restore replaces, in all four bytes.
  pub readonly saved: [u8; row_count],
}

pub fn Packer.new(layout: Layout) -> Packer {
  var places = List<(Bit, Bit)>()
  for bit in 0..bit_count {
    if layout.place_of(bit) is some(place) { places.push((bit, place)) }
  }

  Packer {
    packing: Shuffle(places),
    unpacking: Shuffle(places.map(((bit, place)) => (place, bit))),
    listed: array.filled_by(index => 0x0101_0101 * u32(~byte_of(layout.left_out, index))),
    saved: array.filled_by(index => byte_of(layout.saved, index)),
  }
}

// Takes each pair's first bit to its second.
fn Shuffle.new(pairs: [(Bit, Bit)]) -> Shuffle {
  var shuffle = Shuffle {}
  for target in 0..row_count {
    moves = moves_for(pairs.filter(((_, to)) => to / 8 == target))
    match moves.size {
      0..=1 => shuffle.ones.push(recipe<1>(target, moves))
      2 => shuffle.twos.push(recipe<2>(target, moves))
      3 => shuffle.threes.push(recipe<3>(target, moves))
      4 => shuffle.fours.push(recipe<4>(target, moves))
      else => shuffle.eights.push(recipe<8>(target, moves))
    }
  }

  shuffle
}

// Bits share a move if they come from the same row and go the same distance.
fn moves_for(pairs: [(Bit, Bit)]) -> List<Move> {
  var moves = List<Move>()
  for (from, to) in pairs {
    (source, turn) = (from / 8, u32((to % 8 - from % 8).floor_mod(32)))
    mask: u32 = 0x0101_0101 << (to % 8)
    if moves.find_where(move => move.source == source and move.turn == turn) is some(at) {
      moves[at].mask |= mask
    } else {
      moves.push(Move { source, turn, mask })
    }
  }

  moves
}

fn recipe<n>(target: RowIndex, moves: [Move]) -> Recipe<n> {
  require moves.size <= n

  Recipe {
    target,
    moves: array.filled_by(at => moves.get(at) else Move { source: 0, turn: 0, mask: 0 }),
  }
}

inline fn Shuffle.each_row(self, from: Rows, handle: fn(RowIndex, Quads)) {
  for recipe in @ones { handle(recipe.target, made_row(recipe.moves, from)) }
  for recipe in @twos { handle(recipe.target, made_row(recipe.moves, from)) }
  for recipe in @threes { handle(recipe.target, made_row(recipe.moves, from)) }
  for recipe in @fours { handle(recipe.target, made_row(recipe.moves, from)) }
  for recipe in @eights { handle(recipe.target, made_row(recipe.moves, from)) }
}

inline fn made_row<n>(moves: [Move; n], from: Rows) -> Quads {
  var quads = [u32(0); quad_count]
  for nth in 0..n {
    Move { source, turn, mask } = moves[nth]
    turns = [turn; quad_count]
    for at in 0..quad_count {
      quads[at] |= from[source].load_le32(4 * at).rotate_left(Int(turns[at])) & mask
    }
  }

  quads
}

// Passes on each row of the games' snapshots, in no particular order.
pub inline fn Packer.pack(self, games: Rows, handle: fn(RowIndex, Quads)) {
  @packing.each_row(games, handle)
}

pub fn Packer.snapshots(self, games: Rows) -> Rows {
  var snapshots = [rows.zeros; row_count]
  @pack(games, (index, packed) => {
    for at in 0..quad_count { snapshots[index].store_le32(4 * at, packed[at]) }
  })

  snapshots
}

// Loads the snapshots over the live states, in the lanes that the mask `loading` picks.
pub simd fn Packer.restore(self, snapshots: Rows, edit live: Rows, loading: Row) {
  simd512.enable()
  @unpacking.each_row(snapshots, (index, loaded) => {
    listed = @listed[index]
    edit row = live[index]
    for at in 0..quad_count {
      mask = loading.load_le32(4 * at) & listed
      row.store_le32(4 * at, (loaded[at] & mask) | (row.load_le32(4 * at) & ~mask))
    }
  })
}
