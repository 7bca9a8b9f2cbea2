// Plays 64 edits of one match straight through, to rule out those that can't overflow a field.
import cpu/simd512
import ../runs { Frame }
import ../state { State, Words, player_count }
import ./game { InputRows, encode }
import ./rows { Row, RowIndex, byte_of, lane_count, row_count }

// What's done to a stretch of frames.
pub type Change =
  | drop
  | keep([u8; player_count])  // Only these bits of each player's encoded input are left.

// Lane i has the match with `length` frames changed from `starts[i]` on, which have to be in order
// and not overlap. `from` is the state at the first of them. Returns a bit for each lane in which
// some frame from there on begins with one of the `watched` bits set.
pub simd fn overflows(
  frames: [Frame],
  from: State,
  starts: [Size],
  length: Size,
  change: Change,
  watched: Words,
) -> u64 {
  require 1 <= starts.size <= lane_count

  simd512.enable()

  var watched_rows = List<(RowIndex, u8)>()
  for index in 0..row_count {
    if byte_of(watched, index) != 0 { watched_rows.push((index, byte_of(watched, index))) }
  }

  (skipped, kept) = match change {
    :drop => (length, [u8.max_value(); player_count])
    :keep(bits) => (0, bits)
  }

  var games = rows.spread(from.words), found = rows.zeros, changed = rows.zeros
  var begun = 0, ended = 0
  for at in starts[0]..frames.size {
    // After a drop, a lane stays ahead in the match for good.
    if change is :keep(_) and ended < begun and at == starts[ended] + length {
      changed[ended] = 0
      ended += 1
    }

    if begun < starts.size and at == starts[begun] {
      changed[begun] = 255
      begun += 1
    }

    has_ended = at + skipped >= frames.size
    finished: u8 = if has_ended { 255 } else { 0 }
    for (index, bits) in watched_rows {
      for lane in 0..lane_count {
        found[lane] |= games[index][lane] & bits & ~(changed[lane] & finished)
      }
    }

    var inputs: InputRows = [rows.zeros; player_count]
    for player in 0..player_count {
      own = encode(frames[at].inputs[player])
      other = if has_ended { 0 } else { encode(frames[at + skipped].inputs[player]) & kept[player] }
      for lane in 0..lane_count { inputs[player][lane] = rows.blend(changed[lane], other, own) }
    }

    game.step(edit games, inputs, rows.every_lane)
  }

  rows.set_lanes(found) & (u64.max_value() >> (lane_count - starts.size))
}
