// Makes up matches: four players who press things at random, on connections of different kinds.
import random { Rng }
import ./game { Direction, Input }
import ./runs { Frame }
import ./script { Cast, Script, peeked, stepped }
import ./state { Player, player_count }

pub type Lag = Int where 1 <= it <= runs.max_delay

pub const spike_odds = 16

pub type Link =
  | local
  | steady(Lag)   // Every input is this late, so every tick has a rewind.
  | jittery(Lag)  // Each input is up to this late, so they arrive out of order.
  | spiky(Lag)    // A few inputs are this late, so the game runs for a while between rewinds.

// Returns one match of a hunt. It depends only on the arguments.
pub fn make_match(seed: Int, number: Int, frame_count: Size, max_delay: Lag) -> List<Frame> {
  claim result.size == frame_count
  claim every cast: Cast {
    if cast.max_delay == max_delay and cast.is_of(seed, number, frame_count) {
      result == cast.frames(frame_count)
    }
  } by {
    if cast.max_delay == max_delay and cast.is_of(seed, number, frame_count) {
      cast.plays_one_match(result, frame_count)
    }
  }

  (first_origin, local_player) = opening(seed, number)
  var origin = first_origin, frames = List.filled(frame_count, Frame {})
  for player in 0..player_count {
    invariant every cast: Cast {
      if cast.max_delay == max_delay and cast.is_of(seed, number, frame_count) {
        (player == player_count or origin == cast.origins[player])
          and every done in 0..player { cast.script(done).is_played_in(frames, done) }
      }
    }

    (link, rng) = connection(origin, player == local_player, max_delay)
    prove every cast: Cast {
      if cast.max_delay == max_delay and cast.is_of(seed, number, frame_count) {
        cast.script(player) == Script { link, start: rng.stand_in() }
      }
    }

    origin = add_player(edit frames, player, link, rng)
  }

  frames
}

// Returns a match's generator after its first draw, and the local player that it picked.
pub fn opening(seed: Int, number: Int) -> (Rng, Int) {
  var rng = random.stream(seed, number)
  local_player = rng.below(player_count)
  (rng, local_player)
}

// Returns a player's link, and the generator after drawing it.
pub fn connection(origin: Rng, is_local: Bool, max_delay: Lag) -> (Link, Rng) {
  var rng = origin
  link = if is_local { Link.local } else { remote_link(edit rng, max_delay) }
  (link, rng)
}

// Fills in one player's inputs and delays, and returns the generator after them.
fn add_player(edit frames: [Frame], player: Player, link: Link, start: Rng) -> Rng {
  spec part = Script { link, start: start.stand_in() }
  claim if part.is_regular(frames.size) {
    part.is_played_in(frames, player) and result.stand_in() == part.seed_at(frames.size)
  }

  claim every at, frame in frames { only_differ_for(player, frame, (old frames)[at]) }

  var rng = start, input = Input()
  for at, edit frame in frames {
    invariant if part.is_regular(frames.size) {
      rng.stand_in() == part.seed_at(at) and input == part.input_at(at - 1) and every f in 0..at {
        frames[f].inputs[player] == part.input_at(f)
          and frames[f].delays[player] == part.delay_at(f)
      }
    }

    input = next_input(roll(edit rng), input)
    frame.inputs[player] = input
    frame.delays[player] = next_delay(edit rng, link)
  }

  rng
}

spec fn only_differ_for(player: Player, a: Frame, b: Frame) -> Bool {
  every other: Player {
    other == player or (a.inputs[other] == b.inputs[other] and a.delays[other] == b.delays[other])
  }
}

inline fn roll(edit rng: Rng) -> u64 {
  claim result == peeked((old rng).stand_in()) and rng.stand_in() == stepped((old rng).stand_in())

  rng.next()
}

// Returns a number below `choices`.
inline fn pick(edit rng: Rng, choices: Int) -> Int {
  require 1 <= choices <= 256
  spec draw = peeked((old rng).stand_in())
  claim 0 <= result < choices
  claim if (draw * choices) % (1 << 64) >= 1 << 32 {
    result == random.scale_to_range(choices, draw)
      and rng.stand_in() == stepped((old rng).stand_in())
  }

  rng.below(choices)
}

fn remote_link(edit rng: Rng, max_delay: Lag) -> Link {
  lag = rng.between(1, max_delay)
  match rng.below(3) {
    0 => :steady(lag)
    1 => :jittery(lag)
    else => :spiky(lag)
  }
}

fn next_delay(edit rng: Rng, link: Link) -> u8 {
  spec seed = (old rng).stand_in()
  claim if script.is_kept(link, peeked(seed)) {
    result == script.delay_from(link, peeked(seed))
      and rng.stand_in() == if script.choices_of(link) == 0 { seed } else { stepped(seed) }
  }

  match link {
    :local => 0
    :steady(lag) => u8(lag)
    :jittery(lag) => u8(pick(edit rng, lag + 1))
    :spiky(lag) => if pick(edit rng, spike_odds) == 0 { u8(lag) } else { 0 }
  }
}

// A bot keeps to one direction for about four frames, which takes it into the corners, where the
// bins are. It holds dash down in one frame of eight.
pub fn next_input(dice: u64, previous: Input) -> Input {
  new_walk = Direction.all.get(Int((dice >> 5) % 5))  // The fifth choice is to stand still.
  Input(if dice & 3 == 0 { new_walk } else { previous.walk }, dash: (dice >> 2) & 7 == 0)
}
