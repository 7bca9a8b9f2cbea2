// A slow and plain version of the two runs. It has no packing, no XOR and no schedule, and shares
// only the game with the real one.
import ./game { Input, Inputs }
import ./helpers { Entry, plain_restore }
import ./runs { Frame }
import ./state { State }

pub fn straight(frames: [Frame]) -> List<State> {
  var live = game.start(), states: List<State> = [live]
  for frame in frames {
    live = game.step(live, frame.inputs)
    states.push(live)
  }

  states
}

// Returns the player's newest input, up to this frame, that has arrived by this tick.
fn newest_known(frames: [Frame], player: Int, frame: Int, tick: Int) -> Input {
  for at in reverse 0..frame + 1 {
    if at + frames[at].delays[player] <= tick { return frames[at].inputs[player] }
  }

  Input()
}

fn known_inputs(frames: [Frame], frame: Int, tick: Int) -> Inputs {
  var inputs = [Input(); 4]
  for player in 0..4 { inputs[player] = newest_known(frames, player, frame, tick) }
  inputs
}

pub fn with_rewinds(entries: [Entry], frames: [Frame]) -> runs.Rollback {
  var states: List<State> = [game.start()], effort = runs.Effort {}
  for tick in 0..frames.size + 256 {
    played = states.size - 1
    for at in 0..played {
      if frames[at].delays.any(delay => at + delay == tick) {
        states[at] = plain_restore(entries, states[at], states[played])
        states.truncate(at + 1)
        effort.rewinds += 1
        effort.replayed_frames += played - at
        break
      }
    }

    for at in states.size - 1..min(tick + 1, frames.size) {
      states.push(game.step(states[at], known_inputs(frames, at, tick)))
    }
  }

  runs.Rollback { states, effort }
}
