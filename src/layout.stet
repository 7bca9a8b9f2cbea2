// A snapshot layout: which bits of the state are saved, and where they go in the packed words.
//
// Fields are packed end to end, lowest bit first, and may cross from one word into the next.
part proofs/layout

import ./array
import ./state { Bit, Field, State, Width, Words, bit_count, is_set, word_count }

pub data Snapshot { words: Words }

type WordIndex = Int where 0 <= it < word_count
type Turn = Int where 0 <= it < 64

// Some bits of one state word, which a single rotation puts in their places in one snapshot word.
// Neighboring fields share a Move, so the game's own order packs in four of them.
data Move { source: WordIndex, mask: u64, turn: Turn, target: WordIndex }

pub type Layout {
  moves: List<Move> = [],
  pub readonly packed_bits: Size = 0,
  pub readonly saved: Words = [0; word_count],

  // The bits of fields that have no place at all.
  pub readonly left_out: Words = [u64.max_value(); word_count],
}
  // No two bits share a place, and the places that are used come first.
  claim every a: Bit, b: Bit, place: Bit {
    if carry(@moves, a, place) and carry(@moves, b, place) { a == b }
  }
  claim every bit: Bit, place: Bit {
    if carry(@moves, bit, place) { place < @packed_bits }
  }

  // A bit that counts as saved has a place, and a restore never mixes its live value in.
  claim every bit: Bit {
    if is_set(@saved, bit) {
      not is_set(@left_out, bit) and any place: Bit { carry(@moves, bit, place) }
    }
  }

  // No bit has two, and no other bit has one.
  claim every bit: Bit, a: Bit, b: Bit {
    if carry(@moves, bit, a) and carry(@moves, bit, b) { a == b }
  }
  claim every bit: Bit, place: Bit {
    if carry(@moves, bit, place) { is_set(@saved, bit) }
  }
  claim @packed_bits == count_below(@saved, bit_count)

// How many of the bits below `end` are set.
spec fn count_below(words: Words, end: Int) -> Int {
  require 0 <= end <= bit_count
  claim 0 <= result <= end
  claim if words == [0; word_count] { result == 0 }

  if end == 0 { 0 } else { count_below(words, end - 1) + Int(is_set(words, end - 1)) }
}

// Whether one of the moves takes this bit of the state to this place in the snapshot.
spec fn carry(moves: [Move], bit: Bit, place: Bit) -> Bool {
  any move in moves { move.carries(bit, place) }
}

spec fn Move.carries(self, bit: Bit, place: Bit) -> Bool {
  bit / 64 == @source
    and has_bit(@mask, bit % 64)
    and place == 64 * @target + (bit % 64 + @turn) % 64
}

pub spec fn Layout.puts(self, bit: Bit, place: Bit) -> Bool { carry(@moves, bit, place) }

pub spec fn Layout.saves(self, bit: Bit) -> Bool { is_set(@saved, bit) }

pub spec fn Layout.leaves_out(self, bit: Bit) -> Bool { is_set(@left_out, bit) }

// Whether the field has a place, and just its lowest `width` bits are saved.
pub spec fn Layout.gives(self, field: Field, width: Int) -> Bool {
  1 <= width <= field.width() and every bit: Bit {
    if field.has(bit) {
      not @leaves_out(bit) and @saves(bit) == (bit < field.start() + width)
    }
  }
}

pub spec fn Layout.has_same_widths(self, other: Layout) -> Bool {
  every bit: Bit {
    @saves(bit) == other.saves(bit) and @leaves_out(bit) == other.leaves_out(bit)
  }
}

// What loading a saved state over the live one comes to, with no packing.
pub spec fn Layout.restored(self, game: State, live: State) -> State {
  opaque

  claim every bit: Bit {
    result.has(bit) == if @saves(bit) { game.has(bit) } else { @leaves_out(bit) and live.has(bit) }
  }

  State {
    words: [
      mixed(game.words[0], @saved[0], live.words[0], @left_out[0]),
      mixed(game.words[1], @saved[1], live.words[1], @left_out[1]),
      mixed(game.words[2], @saved[2], live.words[2], @left_out[2]),
      mixed(game.words[3], @saved[3], live.words[3], @left_out[3]),
    ],
  }
}

// Whether a state has no bit that a restore clears.
pub spec fn Layout.survives(self, game: State) -> Bool { @restored(game, game) == game }

spec fn mixed(a: u64, from_a: u64, b: u64, from_b: u64) -> u64 {
  claim every k in 0..64 {
    has_bit(result, k)
      == ((has_bit(a, k) and has_bit(from_a, k)) or (has_bit(b, k) and has_bit(from_b, k)))
  } by bits

  (a & from_a) | (b & from_b)
}

pub spec fn Layout.sees_as_same(self, a: State, b: State) -> Bool {
  every bit: Bit {
    if @saves(bit) { a.has(bit) == b.has(bit) }
  }
}

pub spec fn Layout.is_snapshot_of(self, snapshot: Snapshot, game: State) -> Bool {
  every bit: Bit, place: Bit {
    if carry(@moves, bit, place) { is_set(snapshot.words, place) == game.has(bit) }
  }
}

// A state's snapshot, as a State so that it has bits and bytes.
pub spec fn Layout.packed(self, game: State) -> State {
  opaque

  claim every place: Bit {
    result.has(place) == any bit: Bit { @puts(bit, place) and game.has(bit) }
  }

  State { words: @pack(game).words }
}

pub fn Layout.empty() -> Layout {
  claim every bit: Bit { result.leaves_out(bit) and not result.saves(bit) }

  proof zero_has_no_bits()  // This saves the prover a long search.
  Layout {}
}

// Returns the layout that gives every field this width, in the order of their bits.
pub fn Layout.of(width_of: fn(Field) -> Width) -> Layout {
  proved require every field: Field { width_of(field) <= field.width() }
  claim every field: Field { result.gives(field, width_of(field)) }

  var made = Layout.empty()
  for at, field in state.fields {
    invariant every done in state.fields[..at] { made.gives(done, width_of(done)) }
    invariant every bit: Bit {
      if made.saves(bit) {
        any done in state.fields[..at] { done.has(bit) }
      }
    }

    prove every earlier in 0..at {
      state.fields[earlier].start() + state.fields[earlier].width() <= field.start()
    }

    made.add(field, width_of(field))
  }

  made
}

// Returns how many of a field's low bits are saved.
pub fn Layout.saved_width(self, field: Field) -> Int {
  claim 0 <= result <= field.width()
  claim if every bit: Bit { not (field.has(bit) and @saves(bit)) } { result == 0 } by {
    if every bit: Bit { not (field.has(bit) and @saves(bit)) } {
      state.counting_a_field(State { words: @saved }, field, 0)
    }
  }

  claim every width: Int {
    if @gives(field, width) { result == width }
  } by {
    if @gives(field, width) {
      state.counting_a_field(State { words: @saved }, field, width)
    }
  }

  State { words: @saved }.get(field).count_ones()
}

pub fn Layout.leaves_out_any(self) -> Bool { @left_out != [0; word_count] }

// Returns the bits that a restore clears, which are the high ones of fields that are too narrow.
pub fn Layout.cleared_bits(self) -> State {
  claim every game: State { game.meets(result) != @survives(game) } by {
    @loses_cleared_bits(game, result)
  }

  State { words: array.filled_by(index => ~(@saved[index] | @left_out[index])) }
}

// Returns where a bit of the state goes in the snapshot, if it's saved.
pub fn Layout.place_of(self, bit: Bit) -> Bit? {
  claim every place: Bit { @puts(bit, place) == (result == place) }

  move =
    try @moves.first_where(move => move.source == bit / 64 and (move.mask >> (bit % 64)) & 1 == 1)
  prove move.carries(bit, 64 * move.target + (bit % 64 + move.turn) % 64)
  64 * move.target + (bit % 64 + move.turn) % 64
}

// Saves a field's lowest `width` bits, after all that's saved so far.
pub fn Layout.add(edit self, field: Field, width: Width) {
  require width <= field.width()
  proved require every bit: Bit {
    if field.has(bit) { not @saves(bit) }
  }

  claim never panics
  claim every bit: Bit {
    @leaves_out(bit) == ((old self).leaves_out(bit) and not field.has(bit))
  }

  claim every bit: Bit {
    @saves(bit) == ((old self).saves(bit) or field.start() <= bit < field.start() + width)
  }

  start = field.start()
  @mark_as_listed(start, start + field.width())
  for bit in start..start + width {
    // This saves the prover a long search.
    invariant every other: Bit {
      @saves(other) == ((old self).saves(other) or start <= other < bit)
    }

    @add_bit(bit)
  }
}

fn Layout.mark_as_listed(edit self, start: Bit, end: Int) {
  require end <= bit_count
  claim every bit: Bit {
    @leaves_out(bit) == ((old self).leaves_out(bit) and not (start <= bit < end))
  }

  for bit in start..end { set_bit(edit @left_out, bit, false) }
}

fn Layout.add_bit(edit self, bit: Bit) {
  proved require not @leaves_out(bit) and not @saves(bit)
  claim never panics
  claim every other: Bit { @saves(other) == ((old self).saves(other) or other == bit) }

  set_bit(edit @saved, bit, true)
  proof one_more_is_set(old @saved, @saved, bit)
  add_move(edit @moves, bit, @packed_bits)
  @packed_bits += 1
}

fn set_bit(edit words: Words, bit: Bit, value: Bool) {
  claim every other: Bit {
    is_set(words, other) == if other == bit { value } else { is_set(old words, other) }
  }

  words[bit / 64] = with_bit(words[bit / 64], bit % 64, value)
}

fn with_bit(word: u64, at: Turn, value: Bool) -> u64 {
  claim every k in 0..64 {
    has_bit(result, k) == if k == at { value } else { has_bit(word, k) }
  } by bits

  if value { word | (1 << at) } else { word & ~(u64(1) << at) }
}

// Has the last move take this bit too if it can, and otherwise starts another.
fn add_move(edit moves: List<Move>, bit: Bit, place: Bit) {
  claim every from: Bit, to: Bit {
    carry(moves, from, to) == (carry(old moves, from, to) or (from == bit and to == place))
  }

  move = Move { source: bit / 64, mask: 0, turn: (place - bit).floor_mod(64), target: place / 64 }
  if not (moves.last() is some(last) and move == (Move { ..last, mask: 0 })) { moves.push(move) }
  edit mask = moves[moves.size - 1].mask
  mask = with_bit(mask, bit % 64, true)
}

pub fn Layout.pack(self, game: State) -> Snapshot {
  claim @is_snapshot_of(result, game)
  claim every place: Bit {
    is_set(result.words, place) == any bit: Bit { @puts(bit, place) and game.has(bit) }
  }

  var words: Words = [0; word_count]
  for at, move in @moves {
    invariant every place: Bit {
      is_set(words, place) == any bit: Bit { carry(@moves[..at], bit, place) and game.has(bit) }
    }

    move.store(game.words, edit words)
  }

  Snapshot { words }
}

// Loads a snapshot over the live state. A field that was left out keeps its live value, and one
// that was saved too narrowly loses its high bits.
pub fn Layout.restore(self, snapshot: Snapshot, live: State) -> State {
  claim every game: State {
    if @is_snapshot_of(snapshot, game) { result == @restored(game, live) }
  }

  var words = live.words
  for index in 0..word_count { words[index] &= @left_out[index] }
  for at, move in @moves {
    invariant every bit: Bit {
      is_set(words, bit)
        == if @saves(bit) {
          any place: Bit {
            carry(@moves[..at], bit, place) and is_set(snapshot.words, place)
          }
        } else {
          @leaves_out(bit) and live.has(bit)
        }
    }

    move.load(snapshot.words, edit words)
  }

  prove every game: State {
    if @is_snapshot_of(snapshot, game) { State { words } == @restored(game, live) }
  } by {
    if @is_snapshot_of(snapshot, game) {
      prove every bit: Bit { is_set(words, bit) == @restored(game, live).has(bit) }
      state.bits_decide(State { words }, @restored(game, live))
    }
  }

  State { words }
}

inline fn Move.store(self, game: Words, edit snapshot: Words) {
  claim every place: Bit {
    is_set(snapshot, place)
      == (is_set(old snapshot, place)
        or any bit: Bit { @carries(bit, place) and is_set(game, bit) })
  }

  proof rotating(game[@source] & @mask, @turn)
  proof masking(game[@source], @mask)

  // Only one bit can land in each place: the one that's `turn` below it.
  prove every place: Bit {
    if place / 64 == @target {
      @carries(64 * @source + (place - @turn + 64) % 64, place)
        == has_bit(@mask, (place - @turn + 64) % 64)
    }
  }

  snapshot[@target] |= (game[@source] & @mask).rotate_left(@turn)
}

inline fn Move.load(self, snapshot: Words, edit game: Words) {
  claim every bit: Bit {
    is_set(game, bit)
      == (is_set(old game, bit)
        or any place: Bit { @carries(bit, place) and is_set(snapshot, place) })
  }

  proof rotating(snapshot[@target], @turn)

  // Each bit can come from only one place: the one that's `turn` above it.
  prove every bit: Bit {
    if bit / 64 == @source {
      @carries(bit, 64 * @target + (bit % 64 + @turn) % 64) == has_bit(@mask, bit % 64)
    }
  }

  game[@source] |= snapshot[@target].rotate_right(@turn) & @mask
}
