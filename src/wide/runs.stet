// Plays every lane's match both ways, as ../runs.stet does, and compares the two as they go.
//
// The lanes share a tick. Each rewinds as far as its own late inputs need, and then sits out until
// the replay gets to its frame. A frame is settled once it's too old for any input to arrive for
// it, and that's when the straight run plays it. So only the unsettled frames are held.
import cpu/simd512
import ../game as plain
import ../runs { Effort }
import ../state { player_count }
import ./bots { Bots, Frames }
import ./game { InputRows }
import ./history { History }
import ./layout { Packer }
import ./rows { Row, RowIndex, Rows, at_least, blend, lane_count, row_count, set_lanes }

// One match's effort, in half the space.
pub data Tally { rewinds: u32, replayed_frames: u32 }

pub fn Tally.effort(self) -> Effort {
  Effort { rewinds: @rewinds, replayed_frames: @replayed_frames }
}

// The bits of one row that the layout doesn't save, and so that the history can't give back.
type Unsaved {
  index: RowIndex,
  bits: u8,
  played_from: List<Row>,  // A ring, with the row that each frame was last played from.
}

type Bench {
  live: Rows,
  straight: Rows,  // At the start of the oldest frame that isn't settled.
  oldest: Rows,  // The snapshots that the run with rewinds has for that frame.
  packed: Rows = [rows.zeros; row_count],  // Room for the straight run's snapshots.
  differences: Row = rows.zeros,  // This isn't 0 in a lane whose runs have differed.
  rewinds: [u32; lane_count] = [0; lane_count],
  replayed_frames: [u32; lane_count] = [0; lane_count],
  history: History,
  recent: List<Frames>,  // A ring of the frames that aren't settled.
  unsaved: List<Unsaved>,
}

// Returns a tally for each match whose two runs were the same, and none for the rest. If the
// match in lane 0 goes wrong, it stops there and returns none for them all.
pub fn tally_clean_matches(packer: Packer, lineup: Bots, frame_count: Size) -> List<Tally?> {
  // This isn't a `simd fn`, so that the ones it calls aren't merged into a loop that's too large to
  // run well. Its own variables wouldn't be aligned for their vectors, but what's in a Box is.
  var bots = Box.of(lineup)
  var longest: u8 = 0
  for lane in 0..lane_count { longest = max(longest, bots.longest_delay(lane)) }

  var bench = Box.of(Bench(packer, Int(longest) + 1))
  for tick in 0..frame_count + longest {
    if tick < frame_count { bots.next(edit bench.recent[tick % bench.recent.size]) }
    bench.play_tick(packer, tick, max(tick - longest, 0), frame_count)
    if tick >= longest { bench.settle(packer, tick - longest) }
    if bench.differences[0] != 0 { return List.filled(lane_count, none) }
  }

  var faults = copy bench.differences
  for index in 0..row_count {
    for lane in 0..lane_count {
      faults[lane] |= bench.live[index][lane] ^ bench.straight[index][lane]
    }
  }

  List.filled_by(lane_count, lane => {
    if faults[lane] != 0 or not bots.is_sure_of(lane) { return none }
    Tally { rewinds: bench.rewinds[lane], replayed_frames: bench.replayed_frames[lane] }
  })
}

fn Bench.new(packer: Packer, span: Size) -> Bench {
  require span > 0

  start = rows.spread(plain.start().words)
  history = History(packer, start, span)
  var unsaved = List<Unsaved>()
  for index in 0..row_count {
    bits = ~packer.saved[index]
    if bits != 0 {
      unsaved.push(Unsaved { index, bits, played_from: List.filled(span, rows.zeros) })
    }
  }

  Bench {
    live: start,
    straight: start,
    oldest: history.newest,
    history,
    recent: List.filled(span, Frames {}),
    unsaved,
  }
}

// Rewinds for the inputs that arrive at this tick, and plays up to and including its new frame.
simd fn Bench.play_tick(edit self, packer: Packer, tick: Size, oldest: Size, frame_count: Size) {
  simd512.enable()
  saved_count = min(tick, frame_count)

  // How many ticks old the frame is that each lane goes back to.
  var reach = rows.zeros
  for frame in reverse oldest..saved_count {
    age = u8(tick - frame)
    delays = @recent[frame % @recent.size].delays
    for lane in 0..lane_count {
      arrives = (delays[0][lane] == age)
        | (delays[1][lane] == age)
        | (delays[2][lane] == age)
        | (delays[3][lane] == age)
      reach[lane] = if arrives { age } else { reach[lane] }
    }
  }

  var deepest: u8 = 0
  for lane in 0..lane_count { deepest = max(deepest, reach[lane]) }
  overtime = u8(tick - saved_count)
  for lane in 0..lane_count {
    @rewinds[lane] += u32(min(reach[lane], 1))
    @replayed_frames[lane] += u32(reach[lane].saturating_sub(overtime))
  }

  first = tick - deepest
  if deepest > 0 {
    @history.rewind(first, saved_count, tick, reach)
    packer.restore(@history.newest, edit @live, at_least(reach, 1))
  }

  var guesses: InputRows = [rows.zeros; player_count]
  for frame in oldest..min(tick + 1, frame_count) {
    (age, slot) = (u8(tick - frame), frame % @recent.size)
    take_arrivals(edit guesses, @recent[slot], age)
    if frame < first { continue }

    playing = at_least(reach, age)
    for edit part in @unsaved {
      (live, row) = (@live[part.index], part.played_from[slot])
      var kept = rows.zeros
      for lane in 0..lane_count { kept[lane] = blend(playing[lane], live[lane], row[lane]) }
      part.played_from[slot] = kept
    }

    game.step(edit @live, guesses, playing)
    @history.push(packer, @live, frame, playing)
  }
}

// A player whose input hasn't come is taken to be pressing the same as in the frame before.
inline fn take_arrivals(edit guesses: InputRows, frames: Frames, age: u8) {
  for player in 0..player_count {
    for lane in 0..lane_count {
      has_come = frames.delays[player][lane] <= age
      guesses[player][lane] = if has_come {
        frames.inputs[player][lane]
      } else {
        guesses[player][lane]
      }
    }
  }
}

// Compares the two runs' states at the start of a frame, and has the straight run play it.
simd fn Bench.settle(edit self, packer: Packer, frame: Size) {
  simd512.enable()
  slot = frame % @recent.size
  var found = @differences
  packer.pack(@straight, edit @packed)
  for index in 0..row_count {
    for lane in 0..lane_count { found[lane] |= @packed[index][lane] ^ @oldest[index][lane] }
  }

  next = @history.difference(frame)
  for index in 0..row_count {
    for lane in 0..lane_count { @oldest[index][lane] ^= next[index][lane] }
  }

  for part in @unsaved {
    for lane in 0..lane_count {
      found[lane] |= (part.played_from[slot][lane] ^ @straight[part.index][lane]) & part.bits
    }
  }

  @differences = found
  game.step(edit @straight, @recent[slot].inputs, rows.every_lane)
}
