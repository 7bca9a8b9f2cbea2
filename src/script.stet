// What one bot does in each frame, in terms for claims. bots.stet and wide/bots.stet are both
// proved to follow it.
import random { Rng }
import ./bots { Lag, Link }
import ./game { Input }
import ./runs { Frame }
import ./state { Player, player_count }

// The four words of a generator.
pub type Seed = (u64, u64, u64, u64)

pub spec fn peeked(seed: Seed) -> u64 {
  opaque

  (seed.1 *% 5).rotate_left(7) *% 9
}

pub spec fn stepped(seed: Seed) -> Seed {
  opaque

  (a, b, c, d) = seed
  (a ^ d ^ b, b ^ c ^ a, c ^ a ^ (b <<% 17), (d ^ b).rotate_left(45))
}

pub spec fn lag_of(link: Link) -> Int {
  match link {
    :local => 0
    :steady(lag) | :jittery(lag) | :spiky(lag) => lag
  }
}

// How many values a link's delays are drawn from, or 0 if they take no draw.
pub spec fn choices_of(link: Link) -> Int {
  match link {
    :local | :steady(_) => 0
    :jittery(lag) => lag + 1
    :spiky(_) => bots.spike_odds
  }
}

// Whether the library surely keeps this draw for a delay, and doesn't take another.
pub spec fn is_kept(link: Link, draw: u64) -> Bool {
  choices_of(link) == 0 or (draw * choices_of(link)) % (1 << 64) >= 1 << 32
}

pub spec fn delay_from(link: Link, draw: u64) -> u8 {
  claim result <= lag_of(link)

  drawn = u8.wrap(random.scale_to_range(choices_of(link), draw))
  if link is :jittery(_) { drawn } else if drawn == 0 { u8(lag_of(link)) } else { 0 }
}

// The generator after one frame's draws.
pub spec fn after_frame(link: Link, seed: Seed) -> Seed {
  if choices_of(link) == 0 { stepped(seed) } else { stepped(stepped(seed)) }
}

pub spec data Script { link: Link, start: Seed }

// The script of a bot that draws its link from this generator, and then its frames.
pub spec fn script_from(origin: Rng, is_local: Bool, max_delay: Lag) -> Script {
  (link, rng) = bots.connection(origin, is_local, max_delay)
  Script { link, start: rng.stand_in() }
}

pub spec fn Script.seed_at(self, frame: Int) -> Seed {
  decreases max(frame, 0)

  if frame <= 0 { @start } else { after_frame(@link, @seed_at(frame - 1)) }
}

pub spec fn Script.input_at(self, frame: Int) -> Input {
  decreases max(frame + 1, 0)

  if frame < 0 {
    :stand
  } else {
    bots.next_input(peeked(@seed_at(frame)), @input_at(frame - 1))
  }
}

pub spec fn Script.draw_at(self, frame: Int) -> u64 { peeked(stepped(@seed_at(frame))) }

pub spec fn Script.delay_at(self, frame: Int) -> u8 { delay_from(@link, @draw_at(frame)) }

// Whether no draw is thrown away in the first `count` frames.
pub spec fn Script.is_regular(self, count: Int) -> Bool {
  every frame in 0..count { is_kept(@link, @draw_at(frame)) }
}

pub spec fn Script.is_played_in(self, frames: [Frame], player: Player) -> Bool {
  every at, frame in frames {
    frame.inputs[player] == @input_at(at) and frame.delays[player] == @delay_at(at)
  }
}

// Where each player's draws begin in one match.
pub data Cast { origins: [Rng; player_count], local_player: Int, max_delay: Lag }

pub spec fn Cast.script(self, player: Player) -> Script {
  opaque

  script_from(@origins[player], player == @local_player, @max_delay)
}

// Whether no draw is thrown away, and each player takes up where the last left off.
pub spec fn Cast.is_unbroken(self, frame_count: Int) -> Bool {
  (every player: Player { @script(player).is_regular(frame_count) })
    and every player in 1..player_count {
      @origins[player].stand_in() == @script(player - 1).seed_at(frame_count)
    }
}

pub spec fn Cast.opens(self, seed: Int, number: Int) -> Bool {
  (@origins[0], @local_player) == bots.opening(seed, number)
}

// Whether it's the cast of this match of a hunt.
pub spec fn Cast.is_of(self, seed: Int, number: Int, frame_count: Int) -> Bool {
  @opens(seed, number) and @is_unbroken(frame_count)
}

spec fn Cast.frame_at(self, at: Int) -> Frame {
  (a, b, c, d) = (@script(0), @script(1), @script(2), @script(3))
  Frame {
    inputs: [a.input_at(at), b.input_at(at), c.input_at(at), d.input_at(at)],
    delays: [a.delay_at(at), b.delay_at(at), c.delay_at(at), d.delay_at(at)],
  }
}

// The match that it plays.
pub spec fn Cast.frames(self, count: Size) -> [Frame] {
  opaque

  claim result.size == count
  claim every player: Player { @script(player).is_played_in(result, player) } by { cases player }

  range_list(0, count).map(at => @frame_at(at))
}

pub proof fn Cast.plays_one_match(self, frames: [Frame], count: Size) {
  require frames.size == count,
    every player: Player { @script(player).is_played_in(frames, player) }
  claim frames == @frames(count)
}
