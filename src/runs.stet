// The two ways to play a match: straight through, and with late inputs and rewinds.
//
// A run is a list of states, in which item f is the state at the start of frame f. It has one more
// item than there are frames, for the state at the end.
import ./game { Input, Inputs }
import ./history { History }
import ./layout { Layout }
import ./state { Player, State, player_count }
import ./timeline { first_to_play, frames_undone, known_input, known_inputs, rewound_at }

// The game's clock has 16 bits.
pub const max_frames = 65_535
pub const max_delay = 255

// One frame of a match: what each player pressed, and how many frames late it arrives.
pub data Frame {
  inputs: Inputs = [Input(); player_count],
  delays: [u8; player_count] = [0; player_count],
}

pub inline fn Frame.longest_delay(self) -> u8 {
  max(max(@delays[0], @delays[1]), max(@delays[2], @delays[3]))
}

// How much work a run with rewinds took.
pub data Effort { rewinds: Int = 0, replayed_frames: Int = 0 }

pub data Rollback { states: List<State>, effort: Effort }

// Plays as if every input came on time. Nothing is saved or restored.
pub fn straight(frames: [Frame]) -> List<State> {
  claim result.size == frames.size + 1 and result[0] == game.start()
  claim every at, frame in frames { result[at + 1] == game.step(result[at], frame.inputs) }
  claim every at in 0..=frames.size { result[at] == timeline.straight_after(frames[..at]) }

  var states = List.filled(frames.size + 1, game.start())
  for at, frame in frames {
    invariant every f in 0..=at { states[f] == timeline.straight_after(frames[..f]) }

    states[at + 1] = game.step(states[at], frame.inputs)
  }

  states
}

// Plays one new frame at each tick, guessing the inputs that haven't come. A late input always
// forces a rewind, even if the guess was right. Each frame's state in the result is the one that it
// was last played from, so it's what the player is left with.
pub fn with_rewinds(layout: Layout, frames: [Frame]) -> Rollback {
  claim never panics  // In particular, no rewind reaches further back than the history does.
  claim result.states.size == frames.size + 1
  claim every at in 0..=frames.size { result.states[at] == timeline.rewound(layout, frames, at) }

  // There's a rewind at each tick when a late input arrives, and it goes back to the earliest.
  spec ticks = range_list(0, frames.size + max_delay)
  claim result.effort.rewinds == ticks.count(tick => frames_undone(frames, tick) > 0)
  claim result.effort.replayed_frames == ticks.sum(tick => frames_undone(frames, tick))

  // In the bits that are saved, each state follows from the one before by the real inputs.
  claim layout.sees_as_same(result.states[0], game.start()) by {
    timeline.saved_bits_follow(layout, frames, 0, frames.size + max_delay)
  }

  claim every at, frame in frames {
    layout.sees_as_same(result.states[at + 1], game.step(result.states[at], frame.inputs))
  } by {
    prove known_inputs(frames, at, frames.size + max_delay - 1) == frame.inputs
    timeline.saved_bits_follow(layout, frames, at + 1, frames.size + max_delay)
  }

  var live = game.start(), work = Effort {}
  var states = List.filled(frames.size + 1, live), saved = History(layout.pack(live))

  // Item f has the inputs that were last used for the frame before f.
  var previous = List.filled(frames.size + 1, [Input(); player_count])

  for tick, first in first_frames_to_play(frames) {
    invariant saved.frame == min(tick, frames.size) and live == states[saved.frame]
    invariant saved.frame - saved.depth <= max(tick - history.capacity, 0)
    invariant every f in 0..=saved.frame { layout.is_snapshot_of(saved.whole[f], states[f]) }
    invariant every f in 0..=saved.frame { states[f] == rewound_at(layout, frames, f, tick) }
    invariant every f in 0..=saved.frame {
      every player: Player {
        previous[f][player] == known_input(frames, player, f - 1, tick - 1)
      }
    }

    invariant 0 <= work.rewinds <= tick and 0 <= work.replayed_frames <= max_delay * tick
    invariant work.rewinds == range_list(0, tick).count(t => frames_undone(frames, t) > 0)
    invariant work.replayed_frames == range_list(0, tick).sum(t => frames_undone(frames, t))

    prove first == first_to_play(frames, tick)
    prove saved.frame - first <= max_delay and (first == saved.frame or first >= tick - max_delay)
    prove every f in 0..=first {
      every player: Player {
        previous[f][player] == known_input(frames, player, f - 1, tick)
      }
    } by {
      timeline.nothing_new_is_known(frames, player, f - 1, tick)
    }

    if first < saved.frame {
      work.rewinds += 1
      work.replayed_frames += saved.frame - first
      saved.rewind(first)
      live = layout.restore(saved.newest, live)
      states[first] = live
    }

    for at in first..min(tick + 1, frames.size) {
      invariant saved.frame == at and live == states[at]
      invariant saved.frame - saved.depth <= max(tick + 1 - history.capacity, 0)
      invariant every f in 0..=saved.frame { layout.is_snapshot_of(saved.whole[f], states[f]) }
      invariant every f in 0..=at { states[f] == rewound_at(layout, frames, f, tick + 1) }
      invariant every f in 0..=at {
        every player: Player {
          previous[f][player] == known_input(frames, player, f - 1, tick)
        }
      }

      inputs = best_guess(frames[at], tick - at, previous[at])
      prove inputs == known_inputs(frames, at, tick)
      live = game.step(live, inputs)
      saved.push(layout.pack(live))
      previous[at + 1] = inputs
      states[at + 1] = live
    }
  }

  Rollback { states, effort: work }
}

pub fn has_late_input(frames: [Frame]) -> Bool {
  claim result == timeline.forces_a_rewind(frames)

  for at, frame in frames {
    for player in 0..player_count {
      if frame.delays[player] > 0 {
        proof timeline.late_inputs_force_rewinds(frames, at, player)
        return true
      }
    }
  }

  false
}

// Counts the work that a run with rewinds takes, without doing it. It's the same for any layout.
pub fn effort(frames: [Frame]) -> Effort {
  claim 0 <= result.replayed_frames <= player_count * max_delay * frames.size

  var total = Effort {}, has_rewind = [false; max_delay + 1]  // A ring of the ticks to come.
  for at, frame in frames {
    has_rewind[at % has_rewind.size] = true
    for delay in frame.delays {
      // The first frame to have an input arriving at a tick is the one that it goes back to.
      edit is_counted = has_rewind[(at + delay) % has_rewind.size]
      if not is_counted {
        is_counted = true
        total.rewinds += 1
        total.replayed_frames += min(Int(delay), frames.size - at)
      }
    }

    has_rewind[at % has_rewind.size] = false
  }

  total
}

// Returns, for each tick, the earliest frame that has an input arriving then, or else the next new
// frame. The ticks go on after the last frame, until every input has had time to arrive.
fn first_frames_to_play(frames: [Frame]) -> List<Size> {
  claim result.size == frames.size + max_delay
  claim every tick, first in result { first == first_to_play(frames, tick) }

  var firsts = List.filled_by(frames.size + max_delay, tick => Size(min(tick, frames.size)))
  for at, frame in frames {
    for done, delay in frame.delays {
      invariant every tick, first in firsts {
        first
          == if first_to_play(frames, tick) < at {
            first_to_play(frames, tick)
          } else if any player in 0..done { at + frame.delays[player] == tick } {
            at
          } else {
            min(tick, frames.size)
          }
      }

      firsts[at + delay] = min(firsts[at + delay], at)
    }
  }

  firsts
}

// Returns the inputs to use for a frame that's `age` ticks old. A player whose input hasn't come is
// taken to be pressing the same as in the frame before.
inline fn best_guess(frame: Frame, age: Int, previous: Inputs) -> Inputs {
  claim every player: Player {
    result[player]
      == if frame.delays[player] <= age { frame.inputs[player] } else { previous[player] }
  }

  var inputs = previous
  for player in 0..player_count {
    if frame.delays[player] <= age { inputs[player] = frame.inputs[player] }
  }

  inputs
}
