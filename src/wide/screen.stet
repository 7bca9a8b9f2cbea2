// Plays 64 edits of one match straight through, to rule out those that can't overflow a field.
import cpu/simd512
import ../game as plain { Inputs }
import ../layout { Layout }
import ../runs { Frame }
import ../state { Field, Player, State, player_count }
import ../timeline
import ./game { InputRows, decoded, encode, inputs_in }
import ./rows { Lane, Row, RowIndex, Rows, byte_of, lane_count, row_count }

// What an edit does to the inputs in a stretch of frames.
pub type Effect =
  | drop
  | keep([u8; player_count])  // Only these bits of each player's encoded input are left.

pub data Screening {
  // A bit for each lane in which some frame begins with the field too wide for the layout.
  overflows: u64,

  // No lane has any field that's too wide before this frame, and these are the states at its start.
  safe_frames: Size,
  states: Rows,
}

pub fn Screening.state_in(self, lane: rows.Lane) -> State {
  State { words: rows.words_in(@states, lane) }
}

// The inputs of a frame, in the match that has `length` frames changed from `start` on.
pub spec fn changed_inputs(
  frames: [Frame],
  start: Int,
  length: Int,
  effect: Effect,
  at: Int,
) -> Inputs {
  require length >= 0

  if not (0 <= at < frames.size) { return [:stand; player_count] }
  own = frames[at].inputs
  match effect {
    :drop => if at < start or at + length >= frames.size { own } else { frames[at + length].inputs }
    :keep(bits) => if start <= at < start + length {
      [
        masked(own[0], bits[0]),
        masked(own[1], bits[1]),
        masked(own[2], bits[2]),
        masked(own[3], bits[3]),
      ]
    } else {
      own
    }
  }
}

pub spec fn masked(input: plain.Input, bits: u8) -> plain.Input { decoded(encode(input) & bits) }

// That match's state at the start of a frame.
pub spec fn changed_state(
  frames: [Frame],
  start: Int,
  length: Int,
  effect: Effect,
  at: Int,
) -> State {
  require length >= 0
  decreases max(at, 0)

  if at <= 0 { return plain.start() }
  plain.step(
    changed_state(frames, start, length, effect, at - 1),
    changed_inputs(frames, start, length, effect, at - 1),
  )
}

// Whether it has no bit that a restore clears, in any of the frames from `first` up to `end`.
pub spec fn stays_narrow(
  layout: Layout,
  frames: [Frame],
  start: Int,
  length: Int,
  effect: Effect,
  first: Int,
  end: Int,
) -> Bool {
  require length >= 0

  every at in first..end {
    layout.survives(changed_state(frames, start, length, effect, at))
  }
}

pub spec fn are_apart(starts: [Size], length: Int) -> Bool {
  every later in 0..starts.size {
    every earlier in 0..later { starts[earlier] + length <= starts[later] }
  }
}

proof fn is_unchanged_until_start(
  frames: [Frame],
  start: Int,
  length: Int,
  effect: Effect,
  at: Int,
) {
  require length >= 0, 0 <= at <= min(start, frames.size)
  decreases at
  claim changed_state(frames, start, length, effect, at) == timeline.straight_after(frames[..at])

  if at > 0 {
    is_unchanged_until_start(frames, start, length, effect, at - 1)
  }
}

// Lane i has the match with `length` frames changed from `starts[i]` on, which have to be in order
// and not overlap. It's played from the first of them, where the state is `from`.
pub simd fn screen(
  layout: Layout,
  field: Field,
  frames: [Frame],
  from: State,
  starts: [Size],
  length: Size,
  effect: Effect,
) -> Screening {
  require 1 <= starts.size <= lane_count
  proved require length >= 1, are_apart(starts, length), starts[0] <= frames.size

  // The head start that it gives is sound. That `overflows` misses nothing is only tested.
  spec is_from_start = from == timeline.straight_after(frames[..starts[0]])
  claim starts[0] <= result.safe_frames <= frames.size
  claim effect is :keep(_) or result.safe_frames <= max(starts[0], frames.size - length)
  claim if is_from_start {
    every lane, start in starts {
      rows.state_in(result.states, lane)
          == changed_state(frames, start, length, effect, result.safe_frames)
        and stays_narrow(layout, frames, start, length, effect, starts[0], result.safe_frames)
    }
  }

  simd512.enable()

  lost = layout.cleared_bits()
  var lost_in_field = State { words: [0; state.word_count] }
  lost_in_field.set(field, lost.get(field))
  (lost_rows, field_rows) = (set_rows(lost), set_rows(lost_in_field))

  (skipped, kept) = match effect {
    :drop => (length, [u8.max_value(); player_count])
    :keep(bits) => (0, bits)
  }

  var games = rows.spread(from.words), found = rows.zeros, changed = rows.zeros
  var begun = 0, ended = 0, safe_frames: Size? = none, states = games
  prove every start in starts {
    changed_state(frames, start, length, effect, starts[0])
      == timeline.straight_after(frames[..starts[0]])
  } by {
    is_unchanged_until_start(frames, start, length, effect, starts[0])
  }

  for at in starts[0]..frames.size {
    spec safe = safe_frames else starts[0]

    invariant every lane, start in starts {
      (lane < begun) == (start < at)
        and (lane < ended) == (effect is :keep(_) and start + length < at)
        and changed[lane] == if ended <= lane < begun { 255 } else { 0 }
    }

    invariant starts[0] <= safe <= at and (safe == starts[0] or safe + skipped <= frames.size)
    invariant safe_frames is not none or at == starts[0] or at + skipped <= frames.size
    invariant if is_from_start {
      every lane, start in starts {
        rows.state_in(states, lane) == changed_state(frames, start, length, effect, safe)
          and stays_narrow(layout, frames, start, length, effect, starts[0], safe_frames else at)
      }
    }

    invariant if is_from_start and safe_frames is none {
      every lane, start in starts {
        rows.state_in(games, lane) == changed_state(frames, start, length, effect, at)
      }
    }

    // After a drop, a lane stays ahead in the match for good.
    if effect is :keep(_) and ended < begun and at == starts[ended] + length {
      changed[ended] = 0
      ended += 1
    }

    if begun < starts.size and at == starts[begun] {
      changed[begun] = 255
      begun += 1
    }

    prove every lane, start in starts {
      changed[lane]
        == if start <= at and (effect is :drop or at < start + length) { 255 } else { 0 }
    }

    has_ended = at + skipped >= frames.size
    if safe_frames is none and (has_ended or rows.set_lanes(bits_in(games, lost_rows)) != 0) {
      (safe_frames, states) = (at, games)
    }

    prove if safe_frames is none {
      every lane: Lane { layout.survives(rows.state_in(games, lane)) }
    } by {
      prove every lane: Lane { not rows.state_in(games, lane).meets(lost) } by {
        has_none_of(games, lane, lost)
      }
    }

    if safe_frames is not none {
      too_wide = bits_in(games, field_rows)
      finished: u8 = if has_ended { 255 } else { 0 }
      for lane in 0..lane_count { found[lane] |= too_wide[lane] & ~(changed[lane] & finished) }
    }

    inputs = blended_inputs(frames, at, skipped, kept, changed)
    prove if not has_ended {
      every lane, start in starts {
        inputs_in(inputs, lane) == changed_inputs(frames, start, length, effect, at)
      }
    }

    game.step(edit games, inputs, rows.every_lane)
  }

  overflows = rows.set_lanes(found) & (u64.max_value() >> (lane_count - starts.size))
  Screening { overflows, safe_frames: safe_frames else starts[0], states }
}

// Returns a frame's inputs. The lanes that `changed` picks get some bits of a later frame's
// instead.
inline fn blended_inputs(
  frames: [Frame],
  at: Size,
  skipped: Size,
  kept: [u8; player_count],
  changed: Row,
) -> InputRows {
  claim if at + skipped < frames.size {
    every lane: Lane, player: Player {
      result[player][lane] == rows.blend(
        changed[lane],
        encode(frames[at + skipped].inputs[player]) & kept[player],
        encode(frames[at].inputs[player]),
      )
    }
  }

  has_ended = at + skipped >= frames.size
  var inputs: InputRows = [rows.zeros; player_count]
  for player in 0..player_count {
    invariant has_ended or every done in 0..player {
      every lane: Lane {
        inputs[done][lane] == rows.blend(
          changed[lane],
          encode(frames[at + skipped].inputs[done]) & kept[done],
          encode(frames[at].inputs[done]),
        )
      }
    }

    own = encode(frames[at].inputs[player])
    other = if has_ended { 0 } else { encode(frames[at + skipped].inputs[player]) & kept[player] }
    inputs[player] = spread_by(changed, other, own)
  }

  inputs
}

inline fn spread_by(mask: Row, picked: u8, other: u8) -> Row {
  claim every lane: Lane { result[lane] == rows.blend(mask[lane], picked, other) }

  var row = rows.zeros
  for lane in 0..lane_count { row[lane] = rows.blend(mask[lane], picked, other) }
  row
}

// Returns the rows in which a state has any bits set, and those bits.
fn set_rows(bits: State) -> List<(RowIndex, u8)> {
  claim every index: RowIndex {
    byte_of(bits.words, index) == 0 or result.has((index, byte_of(bits.words, index)))
  }

  var found = List<(RowIndex, u8)>()
  for index in 0..row_count {
    byte = byte_of(bits.words, index)
    if byte != 0 { found.push((index, byte)) }
  }

  found
}

// Returns a row that isn't 0 in the lanes that have any of these bits.
inline fn bits_in(games: Rows, bits: [(RowIndex, u8)]) -> Row {
  claim every lane: Lane {
    result[lane] != 0 or every pair in bits { games[pair.0][lane] & pair.1 == 0 }
  }

  var found = rows.zeros
  for (index, byte) in bits {
    for lane in 0..lane_count { found[lane] |= games[index][lane] & byte }
  }

  found
}

proof fn has_none_of(games: Rows, lane: Lane, bits: State) {
  require every index: RowIndex { games[index][lane] & byte_of(bits.words, index) == 0 }
  claim not rows.state_in(games, lane).meets(bits)
}
