// A snapshot layout: which bits of the state are saved, and where they go in the packed words.
//
// Fields are packed end to end, lowest bit first, and may cross from one word into the next.
import ./state { Bit, Field, State, Width, Words, bit_count, word_count }

pub data Snapshot { words: Words }

type WordIndex = Int where 0 <= it < word_count
type Turn = Int where 0 <= it < 64

// Some bits of one state word, which a single rotation puts in their places in one snapshot word.
// Neighboring fields share a Move, so the game's own order packs in four of them.
data Move { source: WordIndex, mask: u64, turn: Turn, target: WordIndex }

pub type Layout {
  moves: List<Move> = [],
  pub readonly packed_bits: Size = 0,
  saved: Words = [0; word_count],
  left_out: Words = [u64.max_value(); word_count],  // The bits of fields that have no place at all.
}

pub fn Layout.empty() -> Layout { Layout {} }

// Returns the layout that saves every field at its full width.
pub fn Layout.full() -> Layout {
  var layout = Layout.empty()
  for field in state.fields { layout.add(field, field.width()) }
  layout
}

// Returns how many of a field's low bits are saved.
pub fn Layout.saved_width(self, field: Field) -> Int {
  State { words: @saved }.get(field).count_ones()
}

// Saves a field's lowest `width` bits, after all that's saved so far.
pub fn Layout.add(edit self, field: Field, width: Width) {
  require width <= field.width(), @saved_width(field) == 0

  for bit in field.start()..field.start() + width { @add_bit(bit) }
  @left_out[field.start() / 64] &= ~(field.largest() << (field.start() % 64))
}

fn Layout.add_bit(edit self, bit: Bit) {
  require @packed_bits < bit_count

  move = Move {
    source: bit / 64,
    mask: 1 << (bit % 64),
    turn: (@packed_bits - bit).floor_mod(64),
    target: @packed_bits / 64,
  }

  if edit @moves.last() is some(last) and move == (Move { ..last, mask: move.mask }) {
    last.mask |= move.mask
  } else {
    @moves.push(move)
  }

  @saved[move.source] |= move.mask
  @packed_bits += 1
}

pub fn Layout.pack(self, game: State) -> Snapshot {
  var words: Words = [0; word_count]
  for move in @moves {
    words[move.target] |= (game.words[move.source] & move.mask).rotate_left(move.turn)
  }

  Snapshot { words }
}

// Loads a snapshot over the live state. A field that was left out keeps its live value, and one
// that was saved too narrowly loses its high bits.
pub fn Layout.restore(self, snapshot: Snapshot, live: State) -> State {
  var words = live.words
  for index in 0..word_count { words[index] &= @left_out[index] }
  for move in @moves {
    words[move.source] |= snapshot.words[move.target].rotate_right(move.turn) & move.mask
  }

  State { words }
}
