// Plays 64 edits of one match straight through, to rule out those that can't overflow a field.
import cpu/simd512
import ../layout { Layout }
import ../runs { Frame }
import ../state { Field, State, player_count }
import ./game { InputRows, encode }
import ./rows { Row, RowIndex, Rows, byte_of, lane_count, row_count }

// What's done to a stretch of frames.
pub type Change =
  | drop
  | keep([u8; player_count])  // Only these bits of each player's encoded input are left.

pub data Screening {
  // A bit for each lane in which some frame begins with the field too wide for the layout.
  overflows: u64,

  // No lane has any field that's too wide before this frame, and these are the states at its start.
  safe_frames: Size,
  states: Rows,
}

pub fn Screening.state_in(self, lane: rows.Lane) -> State {
  State { words: rows.words_in(@states, lane) }
}

// Lane i has the match with `length` frames changed from `starts[i]` on, which have to be in order
// and not overlap. It's played from the first of them, where the state is `from`.
pub simd fn screen(
  layout: Layout,
  field: Field,
  frames: [Frame],
  from: State,
  starts: [Size],
  length: Size,
  change: Change,
) -> Screening {
  require 1 <= starts.size <= lane_count

  simd512.enable()

  lost = layout.cleared_bits()
  var lost_in_field = State { words: [0; state.word_count] }
  lost_in_field.set(field, lost.get(field))
  (lost_rows, field_rows) = (set_rows(lost), set_rows(lost_in_field))

  (skipped, kept) = match change {
    :drop => (length, [u8.max_value(); player_count])
    :keep(bits) => (0, bits)
  }

  var games = rows.spread(from.words), found = rows.zeros, changed = rows.zeros
  var begun = 0, ended = 0, safe_frames: Size? = none, states = games
  for at in starts[0]..frames.size {
    // After a drop, a lane stays ahead in the match for good.
    if change is :keep(_) and ended < begun and at == starts[ended] + length {
      changed[ended] = 0
      ended += 1
    }

    if begun < starts.size and at == starts[begun] {
      changed[begun] = 255
      begun += 1
    }

    has_ended = at + skipped >= frames.size
    if safe_frames is none and (has_ended or rows.set_lanes(bits_in(games, lost_rows)) != 0) {
      (safe_frames, states) = (at, games)
    }

    if safe_frames is not none {
      too_wide = bits_in(games, field_rows)
      finished: u8 = if has_ended { 255 } else { 0 }
      for lane in 0..lane_count { found[lane] |= too_wide[lane] & ~(changed[lane] & finished) }
    }

    var inputs: InputRows = [rows.zeros; player_count]
    for player in 0..player_count {
      own = encode(frames[at].inputs[player])
      other = if has_ended { 0 } else { encode(frames[at + skipped].inputs[player]) & kept[player] }
      for lane in 0..lane_count { inputs[player][lane] = rows.blend(changed[lane], other, own) }
    }

    game.step(edit games, inputs, rows.every_lane)
  }

  overflows = rows.set_lanes(found) & (u64.max_value() >> (lane_count - starts.size))
  Screening { overflows, safe_frames: safe_frames else starts[0], states }
}

// Returns the rows in which a state has any bits set, and those bits.
fn set_rows(bits: State) -> List<(RowIndex, u8)> {
  var found = List<(RowIndex, u8)>()
  for index in 0..row_count {
    byte = byte_of(bits.words, index)
    if byte != 0 { found.push((index, byte)) }
  }

  found
}

// Returns a row that isn't 0 in the lanes that have any of these bits.
inline fn bits_in(games: Rows, bits: [(RowIndex, u8)]) -> Row {
  var found = rows.zeros
  for (index, byte) in bits {
    for lane in 0..lane_count { found[lane] |= games[index][lane] & byte }
  }

  found
}
