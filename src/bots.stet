// Makes up matches: four players who press things at random, on connections of different kinds.
import random { Rng }
import ./game { Direction, Input }
import ./runs { Frame }
import ./state { player_count }

pub type Lag = Int where 1 <= it <= runs.max_delay

pub const spike_odds = 16

pub type Link =
  | local
  | steady(Lag)   // Every input is this late, so every tick has a rewind.
  | jittery(Lag)  // Each input is up to this late, so they arrive out of order.
  | spiky(Lag)    // A few inputs are this late, so the game runs for a while between rewinds.

// Returns one match of a hunt. It depends only on the arguments.
pub fn make_match(seed: Int, number: Int, frame_count: Size, max_delay: Lag) -> List<Frame> {
  var rng = random.stream(seed, number), frames = List.filled(frame_count, Frame {})
  local_player = rng.below(player_count)
  for player in 0..player_count {
    link = if player == local_player { Link.local } else { remote_link(edit rng, max_delay) }
    var input = Input()
    for edit frame in frames {
      input = next_input(rng.next(), input)
      frame.inputs[player] = input
      frame.delays[player] = next_delay(edit rng, link)
    }
  }

  frames
}

pub fn remote_link(edit rng: Rng, max_delay: Lag) -> Link {
  lag = rng.between(1, max_delay)
  match rng.below(3) {
    0 => :steady(lag)
    1 => :jittery(lag)
    else => :spiky(lag)
  }
}

fn next_delay(edit rng: Rng, link: Link) -> u8 {
  match link {
    :local => 0
    :steady(lag) => u8(lag)
    :jittery(lag) => u8(rng.between(0, lag))
    :spiky(lag) => if rng.below(spike_odds) == 0 { u8(lag) } else { 0 }
  }
}

// A bot keeps to one direction for about four frames, which takes it into the corners, where the
// bins are. It holds dash down in one frame of eight.
fn next_input(dice: u64, previous: Input) -> Input {
  new_walk = Direction.all.get(Int((dice >> 5) % 5))  // The fifth choice is to stand still.
  Input(if dice & 3 == 0 { new_walk } else { previous.walk }, dash: (dice >> 2) & 7 == 0)
}
