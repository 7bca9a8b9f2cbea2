// What the two runs of a match have to come to, in terms for claims. None of this is compiled.
//
// It has no packing, no XOR and no rings. The plain check, the forecasts and the lanes are each
// proved against it, which is how they're known to agree.
import ./game { Input, Inputs }
import ./layout { Layout }
import ./runs { Frame, max_delay }
import ./state { Player, State }

// The state that the straight run has reached after these frames.
pub spec fn straight_after(frames: [Frame]) -> State {
  last = frames.last() else return game.start()
  game.step(straight_after(frames[..frames.size - 1]), last.inputs)
}

// Whether one of this frame's inputs is late, and arrives at this tick.
pub spec fn arrives(frames: [Frame], frame: Int, tick: Int) -> Bool {
  0 <= frame < min(tick, frames.size)
    and any player: Player { frame + frames[frame].delays[player] == tick }
}

// The frame that play starts from at a tick. That's the earliest to have a late input arriving, or
// else the next new frame.
pub spec fn first_to_play(frames: [Frame], tick: Int) -> Int {
  opaque

  require tick >= 0
  claim 0 <= result <= min(tick, frames.size)
  claim result == min(tick, frames.size) or arrives(frames, result, tick)
  claim every frame in 0..result { not arrives(frames, frame, tick) }

  for frame in 0..min(tick, frames.size) {
    if arrives(frames, frame, tick) { return frame }
  }

  min(tick, frames.size)
}

// How many frames are undone at a tick. It's 0 if there's no rewind.
pub spec fn frames_undone(frames: [Frame], tick: Int) -> Int {
  if tick < 0 { 0 } else { min(tick, frames.size) - first_to_play(frames, tick) }
}

pub spec fn forces_a_rewind(frames: [Frame]) -> Bool {
  any tick in 0..frames.size + max_delay { frames_undone(frames, tick) > 0 }
}

// A player's newest input, up to this frame, that has arrived by this tick.
pub spec fn known_input(frames: [Frame], player: Player, frame: Int, tick: Int) -> Input {
  decreases max(frame + 1, 0)

  if not (0 <= frame < frames.size) { return :stand }
  if frame + frames[frame].delays[player] <= tick { return frames[frame].inputs[player] }
  known_input(frames, player, frame - 1, tick)
}

pub spec fn known_inputs(frames: [Frame], frame: Int, tick: Int) -> Inputs {
  claim every player: Player { result[player] == known_input(frames, player, frame, tick) }

  [
    known_input(frames, 0, frame, tick),
    known_input(frames, 1, frame, tick),
    known_input(frames, 2, frame, tick),
    known_input(frames, 3, frame, tick),
  ]
}

// The state that the run with rewinds has for the start of a frame, after this many ticks.
pub spec fn rewound_at(layout: Layout, frames: [Frame], frame: Int, ticks: Int) -> State {
  decreases (max(ticks, 0), max(frame, 0))

  if ticks <= 0 { return game.start() }

  tick = ticks - 1
  (first, newest) = (first_to_play(frames, tick), min(tick, frames.size))
  if frame > first {
    game.step(rewound_at(layout, frames, frame - 1, ticks), known_inputs(frames, frame - 1, tick))
  } else if frame == first and first < newest {
    layout.restored(
      rewound_at(layout, frames, frame, tick),
      live: rewound_at(layout, frames, newest, tick),
    )
  } else {
    rewound_at(layout, frames, frame, tick)
  }
}

// The same, once every input has had time to arrive.
pub spec fn rewound(layout: Layout, frames: [Frame], frame: Int) -> State {
  rewound_at(layout, frames, frame, frames.size + max_delay)
}

// Whether the two runs are the same in the first `count` states.
pub spec fn agree_until(layout: Layout, frames: [Frame], count: Int) -> Bool {
  count <= frames.size + 1
    and every at in 0..count { rewound(layout, frames, at) == straight_after(frames[..at]) }
}

pub spec fn is_clean(layout: Layout, frames: [Frame]) -> Bool {
  agree_until(layout, frames, frames.size + 1)
}

// Every late input forces a rewind, which undoes its frame and all that have been played since.
pub proof fn late_inputs_force_rewinds(frames: [Frame], frame: Size, player: Player) {
  require frame < frames.size

  spec delay = Int(frames[frame].delays[player])
  claim frames_undone(frames, frame + delay) >= min(delay, frames.size - frame)
}

// With no rewind, the layout is never used, so the run is the straight one.
pub proof fn only_rewinds_go_wrong(layout: Layout, frames: [Frame], frame: Int, ticks: Int) {
  require not forces_a_rewind(frames), 0 <= frame <= min(ticks, frames.size)
  require ticks <= frames.size + max_delay
  decreases (ticks, frame)
  claim rewound_at(layout, frames, frame, ticks) == straight_after(frames[..frame])

  if ticks > 0 {
    if frame > first_to_play(frames, ticks - 1) {
      only_rewinds_go_wrong(layout, frames, frame - 1, ticks)
      prove every player: Player { frames[frame - 1].delays[player] == 0 } by {
        late_inputs_force_rewinds(frames, frame - 1, player)
      }
    } else {
      only_rewinds_go_wrong(layout, frames, frame, ticks - 1)
    }
  }
}

// What's known of the frames before the first to be played doesn't change in a tick.
pub proof fn nothing_new_is_known(frames: [Frame], player: Player, frame: Int, tick: Int) {
  require tick >= 0, frame < first_to_play(frames, tick)
  decreases max(frame + 1, 0)
  claim known_input(frames, player, frame, tick) == known_input(frames, player, frame, tick - 1)

  if frame >= 0 { nothing_new_is_known(frames, player, frame - 1, tick) }
}

// In the bits that are saved, each state follows from the one before by the inputs that are known.
pub proof fn saved_bits_follow(layout: Layout, frames: [Frame], frame: Int, ticks: Int) {
  require 0 <= frame <= min(ticks, frames.size)
  decreases ticks
  claim layout.sees_as_same(
    rewound_at(layout, frames, frame, ticks),
    if frame == 0 {
      game.start()
    } else {
      game.step(
        rewound_at(layout, frames, frame - 1, ticks),
        known_inputs(frames, frame - 1, ticks - 1),
      )
    },
  )

  if ticks > 0 and frame <= first_to_play(frames, ticks - 1) {
    saved_bits_follow(layout, frames, frame, ticks - 1)
    if frame > 0 {
      prove every player: Player {
        known_input(frames, player, frame - 1, ticks - 1)
          == known_input(frames, player, frame - 1, ticks - 2)
      } by {
        nothing_new_is_known(frames, player, frame - 1, ticks - 1)
      }
    }
  }
}

// A frame's state stays as it is through ticks that don't rewind that far.
pub proof fn stays_settled(layout: Layout, frames: [Frame], frame: Int, from: Int, to: Int) {
  require 0 <= frame <= min(from, frames.size), from <= to
  require every tick in from..to {
    every earlier in 0..=frame { not arrives(frames, earlier, tick) }
  }

  decreases to - from
  claim rewound_at(layout, frames, frame, to) == rewound_at(layout, frames, frame, from)

  if from < to { stays_settled(layout, frames, frame, from, to - 1) }
}

// Whether a frame is before this tick, and no later tick rewinds as far as it.
pub spec fn is_settled_by(frames: [Frame], frame: Int, tick: Int) -> Bool {
  0 <= frame < min(tick, frames.size)
    and every at in 0..=frame { at + frames[at].longest_delay() <= tick }
}

// Ending a match early doesn't change a frame that's settled by then.
pub proof fn settled_frames_ignore_the_tail(
  layout: Layout,
  frames: [Frame],
  size: Size,
  frame: Int,
) {
  require size <= frames.size, is_settled_by(frames, frame, size)
  claim rewound(layout, frames[..size], frame) == rewound(layout, frames, frame)

  ticks_ignore_the_tail(layout, frames, size, frame, size + 1)
  stays_settled(layout, frames, frame, size + 1, frames.size + max_delay)
  stays_settled(layout, frames[..size], frame, size + 1, size + max_delay)
}

proof fn ticks_ignore_the_tail(
  layout: Layout,
  frames: [Frame],
  size: Size,
  frame: Int,
  ticks: Int,
) {
  require 0 <= frame <= size <= frames.size, 0 <= ticks <= size + 1
  decreases (ticks, frame)
  claim rewound_at(layout, frames[..size], frame, ticks) == rewound_at(layout, frames, frame, ticks)

  if ticks > 0 {
    spec tick = ticks - 1
    prove every at in 0..tick {
      arrives(frames[..size], at, tick) == arrives(frames, at, tick)
    }

    // Up to the cut, both matches rewind alike.
    prove first_to_play(frames[..size], tick) == first_to_play(frames, tick)
    if frame > first_to_play(frames, tick) {
      ticks_ignore_the_tail(layout, frames, size, frame - 1, ticks)
      prove every player: Player {
        known_input(frames[..size], player, frame - 1, tick)
          == known_input(frames, player, frame - 1, tick)
      }
    } else {
      ticks_ignore_the_tail(layout, frames, size, frame, tick)
      ticks_ignore_the_tail(layout, frames, size, tick, tick)
    }
  }
}

// The order of a layout's fields makes no difference to a run.
pub proof fn order_is_ignored(a: Layout, b: Layout, frames: [Frame], frame: Int, ticks: Int) {
  require a.has_same_widths(b)
  decreases (max(ticks, 0), max(frame, 0))
  claim rewound_at(a, frames, frame, ticks) == rewound_at(b, frames, frame, ticks)

  if ticks > 0 {
    spec (tick, newest) = (ticks - 1, min(ticks - 1, frames.size))
    if frame > first_to_play(frames, tick) {
      order_is_ignored(a, b, frames, frame - 1, ticks)
    } else {
      order_is_ignored(a, b, frames, frame, tick)
      order_is_ignored(a, b, frames, newest, tick)
      spec (saved, live) = (rewound_at(a, frames, frame, tick), rewound_at(a, frames, newest, tick))
      state.bits_decide(a.restored(saved, live), b.restored(saved, live))
    }
  }
}
