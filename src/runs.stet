// The two ways to play a match: straight through, and with late inputs and rewinds.
//
// A run is a list of states, in which item f is the state at the start of frame f. It has one more
// item than there are frames, for the state at the end.
import ./game { Input, Inputs }
import ./history { History }
import ./layout { Layout }
import ./state { Player, State, player_count }

// The game's clock has 16 bits.
pub const max_frames = 65_535
pub const max_delay = 255

// One frame of a match: what each player pressed, and how many frames late it arrives.
pub data Frame {
  inputs: Inputs = [Input(); player_count],
  delays: [u8; player_count] = [0; player_count],
}

pub inline fn Frame.longest_delay(self) -> u8 {
  max(max(@delays[0], @delays[1]), max(@delays[2], @delays[3]))
}

// How much work a run with rewinds took.
pub data Effort { rewinds: Int = 0, replayed_frames: Int = 0 }

pub data Rollback { states: List<State>, effort: Effort }

// Plays as if every input came on time. Nothing is saved or restored.
pub fn straight(frames: [Frame]) -> List<State> {
  claim result.size == frames.size + 1 and result[0] == game.start()
  claim every at, frame in frames { result[at + 1] == game.step(result[at], frame.inputs) }

  var states = List.filled(frames.size + 1, game.start())
  for at, frame in frames { states[at + 1] = game.step(states[at], frame.inputs) }
  states
}

// Plays one new frame at each tick, guessing the inputs that haven't come. A late input always
// forces a rewind, even if the guess was right. Each frame's state in the result is the one that it
// was last played from, so it's what the player is left with.
pub fn with_rewinds(layout: Layout, frames: [Frame]) -> Rollback {
  claim result.states.size == frames.size + 1

  // In the bits that are saved, each state follows from the one before by the real inputs.
  claim layout.sees_as_same(result.states[0], game.start())
  claim every at, frame in frames {
    layout.sees_as_same(result.states[at + 1], game.step(result.states[at], frame.inputs))
  }

  var live = game.start(), work = Effort {}
  var states = List.filled(frames.size + 1, live), saved = History(layout.pack(live))

  // Item f has the inputs that were last used for the frame before f.
  var previous = List.filled(frames.size + 1, [Input(); player_count])

  // Each frame's state as it was saved, before any restore could damage it.
  spec var reached = states

  for tick, first in first_frames_to_play(frames) {
    invariant saved.frame == min(tick, frames.size) and live == states[saved.frame]
    invariant is_chain(layout, saved, states, reached, previous)
    invariant every f in 0..saved.frame { has_arrivals(previous[f + 1], frames[f], tick - 1 - f) }

    if first < saved.frame {
      work.rewinds += 1
      work.replayed_frames += saved.frame - first
      saved.rewind(first)
      live = layout.restore(saved.newest, live)
      states[first] = live
    }

    for at in first..min(tick + 1, frames.size) {
      invariant saved.frame == at and live == states[at]
      invariant is_chain(layout, saved, states, reached, previous)
      invariant every f in 0..at { has_arrivals(previous[f + 1], frames[f], tick - f) }

      inputs = best_guess(frames[at], tick - at, previous[at])
      live = game.step(live, inputs)
      saved.push(layout.pack(live))
      previous[at + 1] = inputs
      states[at + 1] = live
      spec reached = reached.with_item_at(at + 1, live)
    }
  }

  Rollback { states, effort: work }
}

// Counts the work that a run with rewinds takes, without doing it. It's the same for any layout.
pub fn effort(frames: [Frame]) -> Effort {
  var total = Effort {}, has_rewind = [false; max_delay + 1]  // A ring of the ticks to come.
  for at, frame in frames {
    has_rewind[at % has_rewind.size] = true
    for delay in frame.delays {
      // The first frame to have an input arriving at a tick is the one that it goes back to.
      edit is_counted = has_rewind[(at + delay) % has_rewind.size]
      if not is_counted {
        is_counted = true
        total.rewinds += 1
        total.replayed_frames += min(Int(delay), frames.size - at)
      }
    }

    has_rewind[at % has_rewind.size] = false
  }

  total
}

// Returns, for each tick, the earliest frame that has an input arriving then, or else the next new
// frame. The ticks go on after the last frame, until every input has had time to arrive.
fn first_frames_to_play(frames: [Frame]) -> List<Size> {
  claim result.size == frames.size + max_delay
  claim every tick, first in result { first <= min(tick, frames.size) }
  claim every at, frame in frames {
    every player: Player { result[at + frame.delays[player]] <= at }
  }

  var firsts = List.filled_by(frames.size + max_delay, tick => Size(min(tick, frames.size)))
  for at, frame in frames {
    for delay in frame.delays { firsts[at + delay] = min(firsts[at + delay], at) }
  }

  firsts
}

// Returns the inputs to use for a frame that's `age` ticks old. A player whose input hasn't come is
// taken to be pressing the same as in the frame before.
inline fn best_guess(frame: Frame, age: Int, previous: Inputs) -> Inputs {
  claim has_arrivals(result, frame, age)

  var inputs = previous
  for player in 0..player_count {
    if frame.delays[player] <= age { inputs[player] = frame.inputs[player] }
  }

  inputs
}

// Whether each frame so far was reached by a step from the one before, was saved as it was reached,
// and has kept its saved bits since.
spec fn is_chain(
  layout: Layout,
  saved: History,
  states: [State],
  reached: [State],
  previous: [Inputs],
) -> Bool {
  saved.frame < states.size
    and reached.size == states.size
    and previous.size == states.size
    and reached[0] == game.start()
    and (every f in 0..saved.frame { reached[f + 1] == game.step(states[f], previous[f + 1]) })
    and (every f in 0..=saved.frame { layout.is_snapshot_of(saved.whole[f], reached[f]) })
    and every f in 0..=saved.frame { layout.sees_as_same(states[f], reached[f]) }
}

// Whether these are the real inputs of each player whose input has come.
spec fn has_arrivals(inputs: Inputs, frame: Frame, age: Int) -> Bool {
  every player: Player {
    if frame.delays[player] <= age { inputs[player] == frame.inputs[player] }
  }
}
