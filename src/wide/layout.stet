// Packs and restores every lane's state at once. Each lane's snapshot has the same words that
// ../layout.stet would give it.
part proofs/layout

import cpu/simd512
import ../array
import ../layout { Layout }
import ../state { Bit, State, bit_count }
import ./rows {
  Lane, Row, RowIndex, Rows, byte_in, byte_of, lane_count, quad_count, quad_of, row_count, state_in,
}

// Processors can't rotate bytes, so this module works on quads.
type Turn = u32 where it < 32
type BitOfByte = Int where 0 <= it < 8

// Some bits of one row, which a single rotation puts in their places in another. The mask has those
// places in each of its bytes, and so drops whatever the rotation brings in from the next lane.
data Move { source: RowIndex, turn: Turn, mask: u32 }

// All the moves that make one row. Any spare ones have an empty mask.
data Recipe<n> { target: RowIndex, moves: [Move; n] }

// A bit of one state, and the bit of another that it goes to.
type Pair = (Bit, Bit)

// A recipe for every row. They're sorted by size, so that no loop has to ask how long one is.
type Shuffle {
  ones: List<Recipe<1>> = [],
  twos: List<Recipe<2>> = [],
  threes: List<Recipe<3>> = [],
  fours: List<Recipe<4>> = [],
  eights: List<Recipe<8>> = [],
}

pub type Packer {
  packing: Shuffle,
  unpacking: Shuffle,
  listed: [u8; row_count],  // Each row's bits that a restore replaces.
  pub readonly saved: [u8; row_count],
  pub readonly layout: ProofOnly<Layout>,
  places: ProofOnly<List<Pair>>,
}
  claim every bit: Bit, place: Bit { @places.has((bit, place)) == @layout.puts(bit, place) }
  claim @packing.follows(@places, row_count) and @unpacking.follows(reversed(@places), row_count)
  claim every index: RowIndex {
    @listed[index] == ~byte_of(@layout.left_out, index)
      and @saved[index] == byte_of(@layout.saved, index)
  }

pub fn Packer.new(layout: Layout) -> Packer {
  claim result.layout == layout

  var places = List<Pair>()
  for bit in 0..bit_count {
    invariant every from: Bit, to: Bit {
      places.has((from, to)) == (from < bit and layout.puts(from, to))
    }

    if layout.place_of(bit) is some(place) {
      prove every pair in places {
        layout.puts(pair.0, pair.1) and pair.0 < bit and pair.1 != place
      }

      places.push((bit, place))
    }
  }

  Packer {
    packing: Shuffle(places),
    unpacking: Shuffle(places.map(pair => (pair.1, pair.0))),
    listed: array.filled_by(index => ~byte_of(layout.left_out, index)),
    saved: array.filled_by(index => byte_of(layout.saved, index)),
    layout: proof_only(layout),
    places: proof_only(places),
  }
}

// Takes each pair's first bit to its second.
fn Shuffle.new(pairs: [Pair]) -> Shuffle {
  proved require end_apart(pairs)
  claim result.follows(pairs, row_count)

  var shuffle = Shuffle {}
  for target in 0..row_count {
    moves = moves_for(pairs, target)
    match moves.size {
      0..=1 => add_recipe(edit shuffle.ones, target, moves, proof_only(pairs))
      2 => add_recipe(edit shuffle.twos, target, moves, proof_only(pairs))
      3 => add_recipe(edit shuffle.threes, target, moves, proof_only(pairs))
      4 => add_recipe(edit shuffle.fours, target, moves, proof_only(pairs))
      else => add_recipe(edit shuffle.eights, target, moves, proof_only(pairs))
    }
  }

  shuffle
}

// Bits share a move if they come from the same row and go the same distance.
fn moves_for(pairs: [Pair], target: RowIndex) -> List<Move> {
  proved require end_apart(pairs)
  claim make(result, pairs, target) and result.size <= 8

  var moves = List<Move>()
  spec var filled = u8(0)  // The bits of the row that a pair has ended in so far.
  for done, (from, to) in pairs {
    invariant moves.size <= filled.count_ones()
    invariant every k: BitOfByte {
      not has_bit(filled, k) or any pair in pairs[..done] { pair.1 == 8 * target + k }
    }

    invariant make(moves, pairs[..done], target)

    if to / 8 == target {
      add_move(edit moves, from, to % 8)
      proof filling(filled, to % 8)
      spec filled |= 1 << (to % 8)
    }
  }

  moves
}

// Has the moves take this bit of a state to a bit of the row that they make.
fn add_move(edit moves: List<Move>, from: Bit, to: BitOfByte) {
  proved require every move in moves { move.is_valid() }
  claim every move in moves { move.is_valid() }
  claim moves.size <= old moves.size + 1
  claim every bit: Bit, k: BitOfByte {
    carry(moves, bit, k) == (carry(old moves, bit, k) or (bit == from and k == to))
  }

  (source, turn) = (from / 8, u32((to - from % 8).floor_mod(32)))
  at = moves.find_where(move => move.source == source and move.turn == turn) else moves.size
  if at == moves.size { moves.push(Move { source, turn, mask: 0 }) }
  spec before = moves
  moves[at] = moves[at].with_bit(from, to)
}

fn Move.with_bit(self, _from: Bit, to: BitOfByte) -> Move {
  proved require @is_valid(), @source == _from / 8, @turn == (to - _from % 8).floor_mod(32)
  claim result.is_valid() by { widening(@mask, @turn, to) }
  claim every bit: Bit, k: BitOfByte {
    result.carries(bit, k) == (@carries(bit, k) or (bit == _from and k == to))
  }

  Move { ..self, mask: @mask | (0x0101_0101 << to) }
}

fn add_recipe<n>(
  edit recipes: List<Recipe<n>>,
  target: RowIndex,
  moves: [Move],
  _pairs: ProofOnly<List<Pair>>,
) {
  require moves.size <= n
  proved require make(moves, _pairs, target), all_follow(recipes, _pairs)
  claim all_follow(recipes, _pairs)
  claim every index: RowIndex {
    covers(recipes, index) == (index == target or covers(old recipes, index))
  }

  var padded = [Move { source: 0, turn: 0, mask: 0 }; n]
  for at, move in moves { padded[at] = move }
  proof padding(moves, padded, _pairs, target)
  recipes.push(Recipe { target, moves: padded })
}

inline fn Shuffle.apply(self, from: Rows, edit made: Rows, pairs: ProofOnly<List<Pair>>) {
  proved require @follows(pairs, row_count)
  claim every index: RowIndex { is_shuffled(made[index], index, from, pairs) }

  make_rows(@ones, from, edit made, pairs)
  make_rows(@twos, from, edit made, pairs)
  make_rows(@threes, from, edit made, pairs)
  make_rows(@fours, from, edit made, pairs)
  make_rows(@eights, from, edit made, pairs)
}

inline fn make_rows<n>(
  recipes: [Recipe<n>],
  from: Rows,
  edit made: Rows,
  _pairs: ProofOnly<List<Pair>>,
) {
  proved require all_follow(recipes, _pairs)
  claim every index: RowIndex {
    if covers(recipes, index) {
      is_shuffled(made[index], index, from, _pairs)
    } else {
      made[index] == (old made)[index]
    }
  }

  for recipe in recipes {
    make_row(recipe.moves, from, edit made[recipe.target])
    proof following(recipe.moves, _pairs, recipe.target, from, made[recipe.target])
  }
}

inline fn make_row<n>(moves: [Move; n], from: Rows, edit row: Row) {
  proved require every move in moves { move.is_valid() }
  claim every lane: Lane { row[lane] == gathered(moves, from, lane) }

  var quads = [u32(0); quad_count]
  for nth in 0..n {
    invariant every lane: Lane {
      byte_in(quads[lane / 4], lane) == gathered(moves[..nth], from, lane)
    }

    Move { source, turn, mask } = moves[nth]
    turns = [turn; quad_count]
    spec before = quads
    for at in 0..quad_count {
      invariant every lane in 0..4 * at {
        byte_in(quads[lane / 4], lane)
          == byte_in(before[lane / 4], lane) | moves[nth].taken(from[source][lane])
      }

      quad = quad_of(from[source], at)
      proof rotating_a_quad(moves[nth], quads[at], quad)
      quads[at] |= quad.rotate_left(Int(turns[at])) & mask
    }
  }

  for at in 0..quad_count {
    invariant rows.has_bytes(quads, row, at)

    rows.set_quad(edit row, at, quads[at])
  }
}

// Replaces `snapshots` with those of the games.
pub inline fn Packer.pack(self, games: Rows, edit snapshots: Rows) {
  claim every lane: Lane {
    state_in(snapshots, lane) == @layout.packed(state_in(games, lane))
  } by {
    packing_a_lane(@layout, @places, games, snapshots, lane)
  }

  @packing.apply(games, edit snapshots, @places)
}

// Does the same, and puts each snapshot's XOR with the one before in `difference`, in the lanes
// that `playing` picks. It's quicker to do that for each row as it's made.
pub inline fn Packer.pack_next(
  self,
  games: Rows,
  previous: Rows,
  playing: Row,
  edit snapshots: Rows,
  edit difference: Rows,
) {
  proved require rows.is_mask(playing)
  claim every lane: Lane {
    state_in(snapshots, lane) == @layout.packed(state_in(games, lane))
  } by {
    packing_a_lane(@layout, @places, games, snapshots, lane)
  }

  claim every index: RowIndex {
    is_difference(
      difference[index],
      (old difference)[index],
      previous[index],
      snapshots[index],
      playing,
    )
  }

  next_rows(@packing.ones, games, previous, playing, edit snapshots, edit difference, @places)
  next_rows(@packing.twos, games, previous, playing, edit snapshots, edit difference, @places)
  next_rows(@packing.threes, games, previous, playing, edit snapshots, edit difference, @places)
  next_rows(@packing.fours, games, previous, playing, edit snapshots, edit difference, @places)
  next_rows(@packing.eights, games, previous, playing, edit snapshots, edit difference, @places)
}

pub spec fn is_difference(
  stored: Row,
  before: Row,
  previous: Row,
  made: Row,
  playing: Row,
) -> Bool {
  every lane: Lane {
    stored[lane] == rows.blend(playing[lane], previous[lane] ^ made[lane], before[lane])
  }
}

inline fn next_rows<n>(
  recipes: [Recipe<n>],
  games: Rows,
  previous: Rows,
  playing: Row,
  edit made: Rows,
  edit difference: Rows,
  _pairs: ProofOnly<List<Pair>>,
) {
  proved require all_follow(recipes, _pairs), rows.is_mask(playing)
  claim every index: RowIndex {
    if covers(recipes, index) {
      is_shuffled(made[index], index, games, _pairs)
        and is_difference(
          difference[index],
          (old difference)[index],
          previous[index],
          made[index],
          playing,
        )
    } else {
      made[index] == (old made)[index] and difference[index] == (old difference)[index]
    }
  }

  for recipe in recipes {
    var row = rows.zeros
    make_row(recipe.moves, games, edit row)
    proof following(recipe.moves, _pairs, recipe.target, games, row)
    store_difference(edit difference[recipe.target], previous[recipe.target], row, playing)
    made[recipe.target] = row
  }
}

inline fn store_difference(edit stored: Row, previous: Row, made: Row, playing: Row) {
  claim is_difference(stored, old stored, previous, made, playing)

  for lane in 0..lane_count {
    stored[lane] = rows.blend(playing[lane], previous[lane] ^ made[lane], stored[lane])
  }
}

pub fn Packer.snapshots(self, games: Rows) -> Rows {
  claim every lane: Lane {
    state_in(result, lane) == @layout.packed(state_in(games, lane))
  }

  var snapshots = [rows.zeros; row_count]
  @pack(games, edit snapshots)
  snapshots
}

// Loads the snapshots over the live states, in the lanes that the mask `loading` picks.
pub simd fn Packer.restore(self, snapshots: Rows, edit live: Rows, loading: Row) {
  claim every lane: Lane {
    if loading[lane] == 0 { state_in(live, lane) == state_in(old live, lane) }
  } by {
    if loading[lane] == 0 {
      prove every index: RowIndex { live[index][lane] == (old live)[index][lane] }
      rows.same_bytes(live, old live, lane)
    }
  }

  claim every lane: Lane, game: State {
    if loading[lane] == 255 and state_in(snapshots, lane) == @layout.packed(game) {
      state_in(live, lane) == @layout.restored(game, state_in(old live, lane))
    }
  }

  simd512.enable()
  var loaded = [rows.zeros; row_count]
  @unpacking.apply(snapshots, edit loaded, proof_only(reversed(@places)))
  for index in 0..row_count {
    invariant every each in index..row_count { live[each] == (old live)[each] }
    invariant every each in 0..index {
      every lane: Lane {
        live[each][lane]
          == rows.blend(loading[lane] & @listed[each], loaded[each][lane], (old live)[each][lane])
      }
    }

    load_row(edit live[index], loaded[index], loading, @listed[index])
  }

  prove every lane: Lane, game: State {
    if loading[lane] == 255 and state_in(snapshots, lane) == @layout.packed(game) {
      state_in(live, lane) == @layout.restored(game, state_in(old live, lane))
    }
  } by {
    if loading[lane] == 255 and state_in(snapshots, lane) == @layout.packed(game) {
      unpacking_a_lane(@layout, @places, snapshots, loaded, lane, game)
      loading_a_lane(@layout, loaded, old live, live, lane, game)
    }
  }
}

inline fn load_row(edit row: Row, loaded: Row, loading: Row, listed: u8) {
  claim every lane: Lane {
    row[lane] == rows.blend(loading[lane] & listed, loaded[lane], (old row)[lane])
  }

  for lane in 0..lane_count {
    row[lane] = rows.blend(loading[lane] & listed, loaded[lane], row[lane])
  }
}
