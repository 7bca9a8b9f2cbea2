// Plays every lane's match both ways, as ../runs.stet does, and compares the two as they go.
//
// The lanes share a tick. Each rewinds as far as its own late inputs need, and then sits out until
// the replay gets to its frame. A frame is settled once it's too old for any input to arrive for
// it, and that's when the straight run plays it. So only the unsettled frames are held.
part proofs/runs

import cpu/simd512
import ../game as plain
import ../layout as plain_layout { Layout }
import ../runs { Effort, Frame, max_delay, max_frames }
import ../script { Cast }
import ../state { Bit, Player, State, player_count }
import ../timeline { first_to_play, known_input, rewound_at, straight_after }
import ./bots { Bots, Frames }
import ./game { InputRows, decoded, inputs_in }
import ./history { History }
import ./layout { Packer }
import ./rows {
  Lane, Row, RowIndex, Rows, at_least, blend, byte_of, lane_count, row_count, state_in,
}

// One match's effort, in half the space.
pub data Tally { rewinds: u32, replayed_frames: u32 }

pub fn Tally.effort(self) -> Effort {
  Effort { rewinds: @rewinds, replayed_frames: @replayed_frames }
}

// The bits of one row that the layout doesn't save, and so that the history can't give back.
type Unsaved {
  index: RowIndex,
  bits: u8,
  played_from: List<Row>,  // A ring, with the row that each frame was last played from.
}

type Bench {
  live: Rows,
  straight: Rows,                 // At the start of the oldest frame that isn't settled.
  oldest: Rows,                   // The snapshots that the run with rewinds has for that frame.
  differences: Row = rows.zeros,  // This isn't 0 in a lane whose runs have differed.
  rewinds: [u32; lane_count] = [0; lane_count],
  replayed_frames: [u32; lane_count] = [0; lane_count],
  history: History,
  recent: List<Frames>,  // A ring of the frames that aren't settled.
  unsaved: List<Unsaved>,
  given: ProofOnly<Given>,
}

// Returns a tally for each match whose two runs were the same, and none for the rest. If the
// match in lane 0 goes wrong, it stops there and returns none for them all.
pub fn tally_clean_matches(packer: Packer, lineup: Bots, frame_count: Size) -> List<Tally?> {
  require frame_count <= max_frames, lineup.frames_made == 0
  claim result.size == lane_count
  claim every lane, cast in lineup.casts {
    if result[lane] is not none {
      cast.is_unbroken(frame_count) and timeline.is_clean(packer.layout, cast.frames(frame_count))
    }
  }

  // This isn't a `simd fn`, so that the ones it calls aren't merged into a loop that's too large to
  // run well. Its own variables wouldn't be aligned for their vectors, but what's in a Box is.
  var bots = Box.of(lineup)
  longest = longest_delay(bots)
  spec given = Given { layout: packer.layout, casts: lineup.casts, frame_count, longest }
  var bench = Box.of(Bench(packer, Int(longest) + 1, proof_only(given)))
  for tick in 0..frame_count + longest {
    // Every frame that's older than the longest delay has been settled and compared.
    invariant bench.given == given and bench.is_set_up(packer)
    invariant bench.has_played(tick, max(tick - longest, 0))
    invariant bots.casts == lineup.casts and bots.frames_made == min(tick, frame_count)
    invariant bench.has_frames(max(tick - longest, 0), min(tick, frame_count))

    if tick < frame_count { bench.take_frame(edit bots, tick) }
    bench.play_tick(packer, tick, max(tick - longest, 0), frame_count)
    if tick >= longest { bench.settle(packer, tick - longest) }
    if bench.differences[0] != 0 { return List.filled(lane_count, none) }
  }

  faults = mismatches(bench.live, bench.straight, bench.differences)
  prove every lane: Lane {
    if faults[lane] == 0 { timeline.is_clean(given.layout, given.track(lane).frames) }
  } by {
    if faults[lane] == 0 { ending(bench, lane) }
  }

  List.filled_by(lane_count, lane => {
    if faults[lane] != 0 or not bots.is_sure_of(lane) { return none }
    Tally { rewinds: bench.rewinds[lane], replayed_frames: bench.replayed_frames[lane] }
  })
}

fn longest_delay(bots: Bots) -> u8 {
  claim have_no_delay_over(bots.casts, result)

  var longest: u8 = 0
  for lane in 0..lane_count { longest = max(longest, bots.longest_delay(lane)) }

  longest
}

// Returns a row that isn't 0 in the lanes where the two differ, or where `earlier` isn't.
inline fn mismatches(a: Rows, b: Rows, earlier: Row) -> Row {
  claim every lane: Lane {
    if result[lane] == 0 {
      earlier[lane] == 0 and state_in(a, lane) == state_in(b, lane)
    }
  } by {
    if result[lane] == 0 { rows.same_bytes(a, b, lane) }
  }

  var found = earlier
  for index in 0..row_count {
    invariant every lane: Lane {
      if found[lane] == 0 {
        earlier[lane] == 0 and every done in 0..index { a[done][lane] == b[done][lane] }
      }
    }

    note_mismatches(edit found, a[index], b[index], u8.max_value())
  }

  found
}

inline fn note_mismatches(edit found: Row, a: Row, b: Row, bits: u8) {
  claim every lane: Lane {
    found[lane] == (old found)[lane] | ((a[lane] ^ b[lane]) & bits)
  }

  for lane in 0..lane_count { found[lane] |= (a[lane] ^ b[lane]) & bits }
}

fn Bench.new(packer: Packer, span: Size, given: ProofOnly<Given>) -> Bench {
  require span > 0
  proved require given.is_valid(), given.layout == packer.layout, span == given.longest + 1
  claim result.given == given and result.is_set_up(packer)
  claim result.has_played(0, 0) and result.has_frames(0, 0)

  start = rows.spread(plain.start().words)
  history = History(packer, start, span)
  var unsaved = List<Unsaved>()
  for index in 0..row_count {
    invariant cover(unsaved, packer.layout, span, index)

    bits = ~packer.saved[index]
    if bits != 0 {
      unsaved.push(Unsaved { index, bits, played_from: List.filled(span, rows.zeros) })
      prove unsaved[unsaved.size - 1].index == index
    }
  }

  Bench {
    live: start,
    straight: start,
    oldest: history.newest,
    history,
    recent: List.filled(span, Frames {}),
    unsaved,
    given,
  }
}

inline fn Bench.take_frame(edit self, edit bots: Bots, tick: Size) {
  spec oldest = max(tick - (old @given).longest, 0)
  proved require @recent.size == @given.longest + 1, @has_frames(oldest, tick)
  proved require bots.casts == @given.casts,
    bots.frames_made == tick,
    tick < @given.frame_count <= max_frames
  claim self == Bench { ..old self, recent: @recent } and @recent.size == (old @recent).size
  claim bots.casts == old bots.casts and bots.frames_made == tick + 1
  claim @has_frames(oldest, tick + 1)

  bots.next(edit @recent[tick % @recent.size])

  prove every lane: Lane {
    @recent[tick % @recent.size].has(lane, @given.track(lane).frames[tick])
  }
}

// Rewinds for the inputs that arrive at this tick, and plays up to and including its new frame.
simd fn Bench.play_tick(edit self, packer: Packer, tick: Size, oldest: Size, frame_count: Size) {
  proved require @is_set_up(packer), @given.is_tick(tick, oldest, frame_count)
  proved require @has_played(tick, oldest), @has_frames(oldest, min(tick + 1, frame_count))
  claim @given == old @given and @recent == old @recent and @is_set_up(packer)
  claim @has_played(tick + 1, oldest)

  simd512.enable()
  saved_count = min(tick, frame_count)
  reach = find_reach(@recent, tick, oldest, saved_count)
  prove @given.is_reach(reach, tick) by {
    prove every lane: Lane { @given.track(lane).is_reach(reach[lane], tick) } by {
      reaching(@given, @recent, lane, tick, oldest, reach[lane])
    }
  }

  var deepest: u8 = 0
  for lane in 0..lane_count {
    invariant deepest <= tick - oldest and every done in 0..lane { reach[done] <= deepest }

    deepest = max(deepest, reach[lane])
  }

  add_effort(edit @rewinds, edit @replayed_frames, reach, u8(tick - saved_count))

  first = tick - deepest
  if deepest > 0 {
    @history.rewind(first, saved_count, tick, reach)
    prove every lane: Lane {
      track = @given.track(lane)
      state_in(@history.newest, lane) == track.snapshot(first_to_play(track.frames, tick), tick)
    } by {
      rewinding(
        @given.track(lane),
        old @live,
        old @history,
        @history,
        oldest,
        tick,
        first,
        reach[lane],
      )
    }

    packer.restore(@history.newest, edit @live, at_least(reach, 1))
  }

  prove @is_replaying(tick, oldest, oldest) by {
    prove every lane: Lane {
      @given.track(lane).is_replaying(@live, @history, @unsaved, tick, oldest, oldest)
    } by {
      spec track = @given.track(lane)
      prove track.is_saved(old @live, old @history, oldest, saved_count, tick)
      prove state_in(@live, lane) == track.at(first_to_play(track.frames, tick), tick + 1)

      restoring(track, old @live, old @history, @live, @history, @unsaved, oldest, tick)
    }
  }

  @replay(packer, tick, oldest, first, min(tick + 1, frame_count), reach)
  prove every lane: Lane {
    @given.track(lane).is_settled(@straight, @oldest, @differences[lane], oldest, tick + 1)
  } by {
    staying_settled(@given.track(lane), @straight, @oldest, @differences[lane], oldest, tick)
  }
}

// Returns how many ticks old the frame is that each lane goes back to, or 0 if it doesn't.
inline fn find_reach(recent: [Frames], tick: Size, oldest: Size, saved_count: Size) -> Row {
  proved require recent.size > 0, oldest <= saved_count <= tick, tick - oldest <= max_delay
  claim every lane: Lane {
    is_oldest_arrival(recent, lane, tick, oldest, saved_count, result[lane])
  }

  var reach = rows.zeros
  for frame in reverse oldest..saved_count {
    note_arrivals(edit reach, recent[frame % recent.size], u8(tick - frame))
  }

  reach
}

inline fn note_arrivals(edit reach: Row, frames: Frames, age: u8) {
  claim every lane: Lane {
    reach[lane] == if has_delay(frames, lane, age) { age } else { (old reach)[lane] }
  }

  delays = frames.delays
  for lane in 0..lane_count {
    arrives = (delays[0][lane] == age)
      | (delays[1][lane] == age)
      | (delays[2][lane] == age)
      | (delays[3][lane] == age)
    reach[lane] = if arrives { age } else { reach[lane] }
  }
}

// `overtime` is how many ticks have gone by since the last frame.
inline fn add_effort(
  edit rewinds: [u32; lane_count],
  edit replayed_frames: [u32; lane_count],
  reach: Row,
  overtime: u8,
) {
  spec most_ticks = max_frames + max_delay
  proved require every lane: Lane {
    rewinds[lane] <= most_ticks and replayed_frames[lane] <= max_delay * most_ticks
  }

  claim every lane: Lane {
    rewinds[lane] <= (old rewinds)[lane] + 1
      and replayed_frames[lane] <= (old replayed_frames)[lane] + max_delay
  }

  for lane in 0..lane_count {
    rewinds[lane] += u32(min(reach[lane], 1))
    replayed_frames[lane] += u32(reach[lane].saturating_sub(overtime))
  }
}

// Plays the frames from `first` up to `end`. Each lane sits out until it gets to the frame that it
// went back to.
inline fn Bench.replay(
  edit self,
  packer: Packer,
  tick: Size,
  oldest: Size,
  first: Int,
  end: Size,
  reach: Row,
) {
  proved require @is_set_up(packer),
    @given.is_tick(tick, oldest, @given.frame_count),
    end == min(tick + 1, @given.frame_count)
  proved require @given.is_reach(reach, tick), every lane: Lane { first <= tick - reach[lane] }
  proved require @has_frames(oldest, end), @is_replaying(tick, oldest, oldest)
  claim self == Bench { ..old self, live: @live, history: @history, unsaved: @unsaved }
  claim @is_set_up(packer) and @is_replaying(tick, oldest, end)

  var guesses: InputRows = [rows.zeros; player_count]
  for frame in oldest..end {
    invariant @is_set_up(packer) and @is_replaying(tick, oldest, frame)

    (age, slot) = (u8(tick - frame), frame % @recent.size)
    spec earlier = guesses
    take_arrivals(edit guesses, @recent[slot], age)
    prove every lane: Lane { @given.track(lane).is_guess(guesses, frame, tick) } by {
      guessing(@given, lane, @recent[slot], earlier, guesses, frame, tick)
    }

    if frame >= first {
      @play_frame(
        packer,
        frame,
        guesses,
        at_least(reach, age),
        proof_only(tick),
        proof_only(oldest),
      )
    }
  }
}

inline fn Bench.play_frame(
  edit self,
  packer: Packer,
  frame: Size,
  guesses: InputRows,
  playing: Row,
  _tick: ProofOnly<Size>,
  _oldest: ProofOnly<Size>,
) {
  proved require @is_set_up(packer), @given.is_tick(_tick, _oldest, @given.frame_count)
  proved require _oldest <= frame < min(_tick + 1, @given.frame_count),
    @is_replaying(_tick, _oldest, frame)
  proved require every lane: Lane {
    track = @given.track(lane)
    track.is_guess(guesses, frame, _tick)
      and playing[lane] == if frame >= first_to_play(track.frames, _tick) { 255 } else { 0 }
  }

  claim self == Bench { ..old self, live: @live, history: @history, unsaved: @unsaved }
  claim @is_set_up(packer) and @is_replaying(_tick, _oldest, frame + 1)

  remember(edit @unsaved, @live, frame % @recent.size, playing, proof_only(@recent.size))
  game.step(edit @live, guesses, playing)
  @history.push(packer, @live, frame, playing)
  proof covering(old @unsaved, @unsaved, @given.layout, @recent.size)
  prove every lane: Lane {
    @given.track(lane).is_replaying(@live, @history, @unsaved, _tick, _oldest, frame + 1)
  } by {
    spec track = @given.track(lane)
    prove inputs_in(guesses, lane) == timeline.known_inputs(track.frames, frame, _tick)
    saving(track, old @live, old @history, @live, @history, _oldest, frame, _tick, playing[lane])
    remembering(
      track,
      old @live,
      old @history,
      old @unsaved,
      @unsaved,
      _oldest,
      frame,
      _tick,
      playing,
    )
  }
}

// Keeps the unsaved bits of the states that a frame is about to be played from.
inline fn remember(
  edit unsaved: [Unsaved],
  live: Rows,
  slot: Size,
  playing: Row,
  _span: ProofOnly<Size>,
) {
  proved require slot < _span, every part in unsaved { part.played_from.size == _span }
  claim every at, part in unsaved { part.follows((old unsaved)[at], live, slot, playing) }

  for edit part in unsaved {
    part.played_from[slot] = blended(playing, live[part.index], part.played_from[slot])
  }
}

inline fn blended(mask: Row, picked: Row, other: Row) -> Row {
  claim every lane: Lane { result[lane] == blend(mask[lane], picked[lane], other[lane]) }

  var row = rows.zeros
  for lane in 0..lane_count { row[lane] = blend(mask[lane], picked[lane], other[lane]) }
  row
}

// A player whose input hasn't come is taken to be pressing the same as in the frame before.
inline fn take_arrivals(edit guesses: InputRows, frames: Frames, age: u8) {
  claim every player: Player, lane: Lane {
    guesses[player][lane]
      == if frames.delays[player][lane] <= age {
        frames.inputs[player][lane]
      } else {
        (old guesses)[player][lane]
      }
  }

  for player in 0..player_count {
    take_row(edit guesses[player], frames.inputs[player], frames.delays[player], age)
  }
}

inline fn take_row(edit guesses: Row, inputs: Row, delays: Row, age: u8) {
  claim every lane: Lane {
    guesses[lane] == if delays[lane] <= age { inputs[lane] } else { (old guesses)[lane] }
  }

  for lane in 0..lane_count {
    guesses[lane] = if delays[lane] <= age { inputs[lane] } else { guesses[lane] }
  }
}

// Compares the two runs' states at the start of a frame, and has the straight run play it.
simd fn Bench.settle(edit self, packer: Packer, frame: Size) {
  spec ticks = frame + (old @given).longest + 1
  proved require @is_set_up(packer), frame < @given.frame_count
  proved require @has_played(ticks, frame), @has_frames(frame, frame + 1)
  claim @given == old @given and @recent == old @recent and @is_set_up(packer)
  claim @has_played(ticks, frame + 1)

  simd512.enable()
  slot = frame % @recent.size
  var packed = [rows.zeros; row_count]
  packer.pack(@straight, edit packed)
  var found = mismatches(packed, @oldest, @differences)
  spec in_saved_bits = found
  for at, part in @unsaved {
    invariant every lane: Lane {
      if found[lane] == 0 {
        in_saved_bits[lane] == 0
          and every done in 0..at { @unsaved[done].matches(@straight, slot, lane) }
      }
    }

    note_mismatches(edit found, part.played_from[slot], @straight[part.index], part.bits)
  }

  prove every lane: Lane {
    found[lane] != 0 or timeline.agree_until(@given.layout, @given.track(lane).frames, frame + 1)
  } by {
    if found[lane] == 0 { comparing(@given, lane, @straight, @oldest, @unsaved, frame) }
  }

  @differences = found
  move_on(edit @oldest, @history.difference(frame))
  game.step(edit @straight, @recent[slot].inputs, rows.every_lane)
  prove every lane: Lane { @given.track(lane).has_played(self, ticks, frame + 1) } by {
    spec track = @given.track(lane)
    prove inputs_in(@recent[slot].inputs, lane) == track.frames[frame].inputs

    settling(track, old self, self, frame, ticks)
  }
}

inline fn move_on(edit snapshots: Rows, difference: Rows) {
  claim every index: RowIndex, lane: Lane {
    snapshots[index][lane] == (old snapshots)[index][lane] ^ difference[index][lane]
  }

  for index in 0..row_count {
    rows.xor_row(edit snapshots[index], difference[index], rows.every_lane)
  }
}
