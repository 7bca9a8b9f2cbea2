// How a bench's rows follow the timeline of each lane's match.
part of runs

// What a bench has been asked to play.
data Given { layout: Layout, casts: [Cast; lane_count], frame_count: Size, longest: u8 }

spec fn have_no_delay_over(casts: [Cast; lane_count], longest: Int) -> Bool {
  every lane: Lane, player: Player { script.lag_of(casts[lane].script(player).link) <= longest }
}

spec fn Given.is_valid(self) -> Bool {
  @frame_count <= max_frames and have_no_delay_over(@casts, @longest)
}

spec fn Given.is_tick(self, tick: Int, oldest: Int, frame_count: Int) -> Bool {
  frame_count == @frame_count
    and 0 <= tick < frame_count + @longest
    and oldest == max(tick - @longest, 0)
}

// One lane's match.
spec data Track { layout: Layout, frames: List<Frame>, lane: Lane, span: Int }

spec fn Given.track(self, lane: Lane) -> Track {
  Track { layout: @layout, frames: @casts[lane].frames(@frame_count), lane, span: @longest + 1 }
}

spec fn Track.at(self, frame: Int, ticks: Int) -> State {
  rewound_at(@layout, @frames, frame, ticks)
}

spec fn Track.snapshot(self, frame: Int, ticks: Int) -> State { @layout.packed(@at(frame, ticks)) }

spec fn Track.byte(self, frame: Int, ticks: Int, index: RowIndex) -> u8 {
  byte_of(@snapshot(frame, ticks).words, index)
}

// Whether the lane is at the start of frame `end`, and its history goes back from there to
// `oldest`.
spec fn Track.is_saved(
  self,
  live: Rows,
  history: History,
  oldest: Int,
  end: Int,
  ticks: Int,
) -> Bool {
  opaque

  state_in(live, @lane) == @at(end, ticks)
    and state_in(history.newest, @lane) == @snapshot(end, ticks)
    and every frame in oldest..end {
      every index: RowIndex {
        history.byte(frame, index, @lane)
          == @byte(frame, ticks, index) ^ @byte(frame + 1, ticks, index)
      }
    }
}

spec fn Unsaved.byte(self, frame: Int, lane: Lane) -> u8 {
  if frame < 0 or @played_from.is_empty() {
    0
  } else {
    @played_from[frame % @played_from.size][lane]
  }
}

// Whether it has the rest of those frames' states.
spec fn Track.is_remembered(self, unsaved: [Unsaved], oldest: Int, end: Int, ticks: Int) -> Bool {
  opaque

  every part in unsaved {
    every frame in oldest..end {
      part.byte(frame, @lane) == byte_of(@at(frame, ticks).words, part.index)
    }
  }
}

// Whether the frames before `count` have been compared, and the next one is ready to be.
spec fn Track.is_settled(
  self,
  straight: Rows,
  snapshots: Rows,
  difference: u8,
  count: Int,
  ticks: Int,
) -> Bool {
  opaque

  0 <= count <= @frames.size
    and state_in(straight, @lane) == straight_after(@frames[..count])
    and state_in(snapshots, @lane) == @snapshot(count, ticks)
    and (difference != 0 or timeline.agree_until(@layout, @frames, count))
}

spec fn Track.has_played(self, bench: Bench, ticks: Int, oldest: Int) -> Bool {
  end = min(ticks, @frames.size)
  @is_saved(bench.live, bench.history, oldest, end, ticks)
    and @is_remembered(bench.unsaved, oldest, end, ticks)
    and @is_settled(bench.straight, bench.oldest, bench.differences[@lane], oldest, ticks)
}

// Whether a tick's replay has got to this frame, or the lane is waiting for it at a later one.
spec fn Track.is_replaying(
  self,
  live: Rows,
  history: History,
  unsaved: [Unsaved],
  tick: Size,
  oldest: Int,
  frame: Int,
) -> Bool {
  end = max(frame, first_to_play(@frames, tick))
  @is_saved(live, history, oldest, end, tick + 1) and @is_remembered(unsaved, oldest, end, tick + 1)
}

spec fn Track.is_reach(self, reach: u8, tick: Size) -> Bool {
  first = first_to_play(@frames, tick)
  first >= tick + 1 - @span
    and if reach == 0 {
      first == min(tick, @frames.size)
    } else {
      first == tick - reach and first < @frames.size
    }
}

spec fn Track.is_guess(self, guesses: InputRows, frame: Int, tick: Int) -> Bool {
  every player: Player {
    decoded(guesses[player][@lane]) == known_input(@frames, player, frame, tick)
  }
}

spec fn Given.is_reach(self, reach: Row, tick: Size) -> Bool {
  every lane: Lane { @track(lane).is_reach(reach[lane], tick) }
}

// Whether these parts have all the unsaved bits of the first `count` rows.
spec fn cover(unsaved: [Unsaved], layout: Layout, span: Int, count: Int) -> Bool {
  (every part in unsaved {
    part.played_from.size == span and part.bits == ~byte_of(layout.saved, part.index)
  })
    and every index: RowIndex {
      index >= count
        or ~byte_of(layout.saved, index) == 0
        or any part in unsaved { part.index == index }
    }
}

spec fn Bench.is_set_up(self, packer: Packer) -> Bool {
  span = @given.longest + 1
  @given.is_valid()
    and @given.layout == packer.layout
    and @recent.size == span
    and @history.capacity() == span
    and cover(@unsaved, @given.layout, span, row_count)
}

spec fn Bench.has_played(self, ticks: Int, oldest: Int) -> Bool {
  every lane: Lane {
    @given.track(lane).has_played(self, ticks, oldest)
      and @rewinds[lane] <= ticks
      and @replayed_frames[lane] <= max_delay * ticks
  }
}

spec fn Bench.is_replaying(self, tick: Size, oldest: Int, frame: Int) -> Bool {
  every lane: Lane {
    @given.track(lane).is_replaying(@live, @history, @unsaved, tick, oldest, frame)
  }
}

spec fn Given.is_in(self, recent: [Frames], first: Int, end: Int) -> Bool {
  recent.size > 0 and first >= 0 and end <= @frame_count and every frame in first..end {
    every lane: Lane {
      recent[frame % recent.size].has(lane, @track(lane).frames[frame])
    }
  }
}

spec fn Bench.has_frames(self, first: Int, end: Int) -> Bool { @given.is_in(@recent, first, end) }

spec fn has_delay(frames: Frames, lane: Lane, delay: Int) -> Bool {
  frames.delays[0][lane] == delay
    or frames.delays[1][lane] == delay
    or frames.delays[2][lane] == delay
    or frames.delays[3][lane] == delay
}

spec fn arrives_in(recent: [Frames], lane: Lane, frame: Int, tick: Int) -> Bool {
  recent.size > 0 and frame >= 0 and has_delay(recent[frame % recent.size], lane, tick - frame)
}

// Whether `reach` is the age of the oldest of these frames to have an input arriving, or 0 if none
// has.
spec fn is_oldest_arrival(
  recent: [Frames],
  lane: Lane,
  tick: Int,
  first: Int,
  end: Int,
  reach: u8,
) -> Bool {
  (reach == 0 or (first <= tick - reach < end and arrives_in(recent, lane, tick - reach, tick)))
    and every frame in first..min(end, tick - reach) { not arrives_in(recent, lane, frame, tick) }
}

spec fn Unsaved.follows(self, before: Unsaved, live: Rows, slot: Int, playing: Row) -> Bool {
  @index == before.index
    and @bits == before.bits
    and @played_from.size == before.played_from.size
    and every at, row in @played_from {
      if at == slot {
        every lane: Lane {
          row[lane] == blend(playing[lane], live[@index][lane], before.played_from[at][lane])
        }
      } else {
        row == before.played_from[at]
      }
    }
}

spec fn Unsaved.matches(self, straight: Rows, slot: Int, lane: Lane) -> Bool {
  0 <= slot < @played_from.size and (@played_from[slot][lane] ^ straight[@index][lane]) & @bits == 0
}

proof fn reaching(given: Given, recent: [Frames], lane: Lane, tick: Size, oldest: Size, reach: u8) {
  spec (track, end) = (given.track(lane), min(tick, given.frame_count))

  require given.is_valid(),
    given.is_tick(tick, oldest, given.frame_count),
    given.is_in(recent, oldest, end)
  require is_oldest_arrival(recent, lane, tick, oldest, end, reach)

  claim track.is_reach(reach, tick)

  prove every frame in oldest..end {
    timeline.arrives(track.frames, frame, tick) == arrives_in(recent, lane, frame, tick)
  }
}

// A tick leaves the frames before its first alone, and the saved bits of that one.
proof fn keeping(track: Track, frame: Int, tick: Size) {
  require 0 <= frame <= first_to_play(track.frames, tick)
  claim track.snapshot(frame, tick + 1) == track.snapshot(frame, tick)
  claim frame == first_to_play(track.frames, tick)
    or track.at(frame, tick + 1) == track.at(frame, tick)

  track.layout.snapshots_show_saved_bits(track.at(frame, tick + 1), track.at(frame, tick))
}

proof fn telescoping(
  track: Track,
  history: History,
  first: Int,
  end: Int,
  ticks: Int,
  index: RowIndex,
) {
  require first <= end
  require every frame in first..end {
    history.byte(frame, index, track.lane)
      == track.byte(frame, ticks, index) ^ track.byte(frame + 1, ticks, index)
  }

  decreases end - first
  claim track.byte(end, ticks, index) ^ history.bytes_between(first, end, index, track.lane)
    == track.byte(first, ticks, index)

  if first < end { telescoping(track, history, first, end - 1, ticks, index) }
}

proof fn rewinding(
  track: Track,
  live: Rows,
  before: History,
  after: History,
  oldest: Size,
  tick: Size,
  first: Int,
  reach: u8,
) {
  spec (end, own_first) = (min(tick, track.frames.size), first_to_play(track.frames, tick))

  require track.is_saved(live, before, oldest, end, tick), track.is_reach(reach, tick)
  require oldest <= own_first, first <= tick - reach
  require every index: RowIndex {
    after.newest[index][track.lane]
      == before.newest[index][track.lane]
        ^ before.bytes_between(max(first, tick - reach), end, index, track.lane)
  }

  claim state_in(after.newest, track.lane) == track.snapshot(own_first, tick)

  prove every index: RowIndex {
    after.newest[index][track.lane] == track.byte(own_first, tick, index)
  } by {
    telescoping(track, before, own_first, end, tick, index)
  }
}

proof fn restoring(
  track: Track,
  old_live: Rows,
  before: History,
  live: Rows,
  after: History,
  unsaved: [Unsaved],
  oldest: Size,
  tick: Size,
) {
  spec (end, first) = (min(tick, track.frames.size), first_to_play(track.frames, tick))

  require oldest <= first,
    track.is_saved(old_live, before, oldest, end, tick),
    track.is_remembered(unsaved, oldest, end, tick)
  require after.has_same_past(before)
  require state_in(after.newest, track.lane)
    == if after.newest == before.newest and first == end {
      state_in(before.newest, track.lane)
    } else {
      track.snapshot(first, tick)
    }

  require state_in(live, track.lane) == track.at(first, tick + 1)

  claim track.is_replaying(live, after, unsaved, tick, oldest, oldest)

  prove every frame in 0..=first {
    track.snapshot(frame, tick + 1) == track.snapshot(frame, tick)
      and (frame == first or track.at(frame, tick + 1) == track.at(frame, tick))
  } by {
    keeping(track, frame, tick)
  }

  prove track.is_saved(live, after, oldest, first, tick + 1)
}

proof fn staying_settled(
  track: Track,
  straight: Rows,
  snapshots: Rows,
  difference: u8,
  oldest: Size,
  tick: Size,
) {
  require oldest <= first_to_play(track.frames, tick),
    track.is_settled(straight, snapshots, difference, oldest, tick)
  claim track.is_settled(straight, snapshots, difference, oldest, tick + 1)

  keeping(track, oldest, tick)
}

proof fn guessing(
  given: Given,
  lane: Lane,
  frames: Frames,
  before: InputRows,
  after: InputRows,
  frame: Size,
  tick: Size,
) {
  spec track = given.track(lane)

  require given.is_valid(), frame < given.frame_count, frames.has(lane, track.frames[frame])
  require frame + given.longest == tick or track.is_guess(before, frame - 1, tick)
  require every player: Player {
    after[player][lane]
      == if frames.delays[player][lane] <= tick - frame {
        frames.inputs[player][lane]
      } else {
        before[player][lane]
      }
  }

  claim track.is_guess(after, frame, tick)
}

proof fn covering(before: [Unsaved], after: [Unsaved], layout: Layout, span: Int) {
  require cover(before, layout, span, row_count), after.size == before.size
  require every at, part in after {
    part.index == before[at].index
      and part.bits == before[at].bits
      and part.played_from.size == span
  }

  claim cover(after, layout, span, row_count)
}

proof fn saving(
  track: Track,
  old_live: Rows,
  before: History,
  live: Rows,
  after: History,
  oldest: Size,
  frame: Size,
  tick: Size,
  playing: u8,
) {
  spec (lane, first) = (track.lane, first_to_play(track.frames, tick))

  require oldest <= frame <= tick < oldest + before.capacity()
  require playing == if frame >= first { 255 } else { 0 }
  require track.is_saved(old_live, before, oldest, max(frame, first), tick + 1)
  require state_in(live, lane)
    == if playing == 0 {
      state_in(old_live, lane)
    } else {
      plain.step(state_in(old_live, lane), timeline.known_inputs(track.frames, frame, tick))
    }

  require state_in(after.newest, lane) == track.layout.packed(state_in(live, lane))
  require every index: RowIndex {
    after.byte(frame, index, lane) == blend(
      playing,
      before.newest[index][lane] ^ after.newest[index][lane],
      before.byte(frame, index, lane),
    )
  }

  require every other in oldest..=tick {
    other == frame or every index: RowIndex {
      after.byte(other, index, lane) == before.byte(other, index, lane)
    }
  }

  spec end = max(frame + 1, first)
  claim track.is_saved(live, after, oldest, end, tick + 1)

  unfold track.is_saved(old_live, before, oldest, max(frame, first), tick + 1)
  prove state_in(live, lane) == track.at(end, tick + 1)
  prove every index: RowIndex {
    after.byte(frame, index, lane)
      == track.byte(frame, tick + 1, index) ^ track.byte(frame + 1, tick + 1, index)
  }
}

proof fn remembering(
  track: Track,
  live: Rows,
  history: History,
  before: [Unsaved],
  after: [Unsaved],
  oldest: Size,
  frame: Size,
  tick: Size,
  playing: Row,
) {
  spec (lane, first) = (track.lane, first_to_play(track.frames, tick))

  require oldest <= frame <= tick < oldest + track.span
  require playing[lane] == if frame >= first { 255 } else { 0 }
  require track.is_replaying(live, history, before, tick, oldest, frame), after.size == before.size
  require every at, part in after {
    part.played_from.size == track.span
      and part.follows(before[at], live, frame % track.span, playing)
  }

  spec end = max(frame + 1, first)
  claim track.is_remembered(after, oldest, end, tick + 1)

  prove every at, part in after {
    every each in oldest..end {
      part.byte(each, lane) == byte_of(track.at(each, tick + 1).words, part.index)
    }
  } by {
    prove part.follows(before[at], live, frame % track.span, playing)
    if each != frame { rows.slots_differ(each, frame, track.span) }
  }
}

proof fn masked_bits_agree(a: u8, b: u8, saved: u8, k: Int) {
  require 0 <= k < 8
  claim if (a ^ b) & ~saved == 0 and not has_bit(saved, k) {
    has_bit(a, k) == has_bit(b, k)
  } by bits

  claim if ~saved == 0 { has_bit(saved, k) } by bits
}

// The snapshots have a state's saved bits, and the parts have the rest.
proof fn comparing(
  given: Given,
  lane: Lane,
  straight: Rows,
  snapshots: Rows,
  unsaved: [Unsaved],
  frame: Size,
) {
  spec (track, ticks) = (given.track(lane), frame + given.longest + 1)

  require given.is_valid(),
    frame < given.frame_count,
    cover(unsaved, given.layout, track.span, row_count)
  require track.is_settled(straight, snapshots, 0, frame, ticks)
  require track.is_remembered(unsaved, frame, min(ticks, given.frame_count), ticks)
  require state_in(snapshots, lane) == given.layout.packed(state_in(straight, lane))
  require every part in unsaved { part.matches(straight, frame % track.span, lane) }

  claim timeline.agree_until(given.layout, track.frames, frame + 1)

  unfold track.is_settled(straight, snapshots, 0, frame, ticks)
  spec (rewound, expected) = (track.at(frame, ticks), state_in(straight, lane))
  given.layout.snapshots_show_saved_bits(rewound, expected)
  prove every index: RowIndex {
    ~byte_of(given.layout.saved, index) == 0
      or (byte_of(rewound.words, index) ^ byte_of(expected.words, index))
          & ~byte_of(given.layout.saved, index)
        == 0
  }

  prove every bit: Bit { rewound.has(bit) == expected.has(bit) } by {
    rows.bits_of_bytes(rewound.words, bit)
    rows.bits_of_bytes(given.layout.saved, bit)
    masked_bits_agree(
      byte_of(rewound.words, bit / 8),
      byte_of(expected.words, bit / 8),
      byte_of(given.layout.saved, bit / 8),
      bit % 8,
    )
  }

  state.bits_decide(rewound, expected)
  timeline.stays_settled(given.layout, track.frames, frame, ticks, given.frame_count + max_delay)
}

proof fn settling(track: Track, before: Bench, after: Bench, frame: Size, ticks: Int) {
  spec (lane, end) = (track.lane, min(ticks, track.frames.size))

  require frame < end, track.has_played(before, ticks, frame)
  require after.live == before.live,
    after.history == before.history,
    after.unsaved == before.unsaved
  require state_in(after.straight, lane)
    == plain.step(state_in(before.straight, lane), track.frames[frame].inputs)
  require every index: RowIndex {
    after.oldest[index][lane]
      == before.oldest[index][lane] ^ before.history.byte(frame, index, lane)
  }

  require after.differences[lane] != 0
    or timeline.agree_until(track.layout, track.frames, frame + 1)

  claim track.has_played(after, ticks, frame + 1)

  prove every index: RowIndex {
    after.oldest[index][lane] == track.byte(frame + 1, ticks, index)
  } by {
    prove before.oldest[index][lane] == track.byte(frame, ticks, index)
  }

  rows.bytes_decide(after.oldest, lane, track.snapshot(frame + 1, ticks))
}

proof fn ending(bench: Bench, lane: Lane) {
  spec (given, track) = (bench.given, bench.given.track(lane))
  spec (count, ticks) = (given.frame_count, given.frame_count + given.longest)

  require given.is_valid(), track.has_played(bench, ticks, count)
  require bench.differences[lane] == 0, state_in(bench.live, lane) == state_in(bench.straight, lane)

  claim timeline.is_clean(given.layout, track.frames)

  unfold track.is_saved(bench.live, bench.history, count, count, ticks)
  timeline.stays_settled(given.layout, track.frames, count, ticks, count + max_delay)
}
