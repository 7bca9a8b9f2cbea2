// Makes up a match for each lane, a frame at a time, so that no match is ever held in memory.
//
// The matches are those of ../bots.stet. That takes all of one player's frames from the generator
// before the next player's, so here each player has a copy that has leapt over the earlier ones.
import random
import cpu/simd512
import ../bots as plain { Lag }
import ../state { player_count }
import ./dice { Dice, Leap, group_count, group_size }
import ./game { InputRows, dash_bit, direction_bits, walk_bit }
import ./rows { Row, lane_count }

// One frame of each lane's match.
pub data Frames {
  inputs: InputRows = [rows.zeros; player_count],
  delays: [Row; player_count] = [rows.zeros; player_count],
}

// One player in every lane. About half of the links take a second draw in each frame, for the
// delay. So that whole groups of generators can skip it, those links get the first seats.
type Bot {
  // For each seat: its generator, and how many values its delay is drawn from, or else 0.
  dice: [Dice; group_count] = [Dice(); group_count],
  choices: [u32; lane_count] = [0; lane_count],

  seats: Row = rows.zeros,
  lag: Row = rows.zeros,
  jitter: Row = rows.zeros,  // A mask of the lanes whose delay is the number that's drawn.
  walk: Row = rows.zeros,
}

pub type Bots {
  players: [Bot; player_count] = [Bot {}; player_count],

  // Very rarely the library throws a draw away and takes another, which moves every later draw
  // along. This isn't 0 in a lane where that may have happened, so that its match may be wrong.
  pub readonly doubts: Row = rows.zeros,
}

// The matches that have these numbers, with `leap` made for their count of frames.
pub fn Bots.new(seed: Int, numbers: [Int; lane_count], leap: Leap, max_delay: Lag) -> Bots {
  var made = Bots {}
  for group in 0..group_count {
    var dice = Dice(), local_players = [0; group_size]
    for at in 0..group_size {
      var rng = random.stream(seed, numbers[group_size * group + at])
      local_players[at] = rng.below(player_count)
      dice.set(at, rng)
    }

    for player in 0..player_count {
      edit bot = made.players[player]
      for at in 0..group_size {
        if player == local_players[at] { continue }
        var rng = dice.get(at)
        bot.connect(group_size * group + at, plain.remote_link(edit rng, max_delay))
        dice.set(at, rng)
      }

      bot.dice[group] = dice
      if player + 1 < player_count { dice = bot.dice_at_end(group, leap) }
    }
  }

  for edit bot in made.players { bot.take_seats() }
  made
}

// Until now, each lane has had the seat with its own number.
fn Bot.take_seats(edit self) {
  (dice, choices) = (@dice, @choices)
  var seat = 0
  for has_draw in [true, false] {
    for lane in 0..lane_count {
      if (choices[lane] != 0) != has_draw { continue }
      @dice[seat / group_size].set(
        seat % group_size,
        dice[lane / group_size].get(lane % group_size),
      )
      (@choices[seat], @seats[lane]) = (choices[lane], u8(seat))
      seat += 1
    }
  }
}

fn Bot.connect(edit self, lane: Int, link: plain.Link) {
  (@lag[lane], @choices[lane], @jitter[lane]) = match link {
    :local => (0, 0, 0)
    :steady(lag) => (u8(lag), 0, 0)
    :jittery(lag) => (u8(lag), u32(lag + 1), 255)
    :spiky(lag) => (u8(lag), plain.spike_odds, 0)
  }
}

// A frame takes one draw for the input, and perhaps another for the delay.
fn Bot.dice_at_end(self, group: Int, leap: Leap) -> Dice {
  var dice = @dice[group].after(leap)
  further = dice.after(leap)
  for at in 0..group_size {
    if @choices[group_size * group + at] != 0 { dice.set(at, further.get(at)) }
  }

  dice
}

// Returns the latest that an input can be in one lane.
pub fn Bots.longest_delay(self, lane: rows.Lane) -> u8 {
  var longest: u8 = 0
  for bot in @players { longest = max(longest, bot.lag[lane]) }
  longest
}

pub simd fn Bots.next(edit self, edit frames: Frames) {
  simd512.enable()
  for player in 0..player_count {
    @players[player].next(edit frames.inputs[player], edit frames.delays[player], edit @doubts)
  }
}

// The encoded walk for each result of `walk_eighths`: north, east, south, west, and standing still.
const walks: [u8; 16] = [4, 5, 0, 6, 7, 0, 0, 0, 0, 0, 0, 0, 0, 0, 0, 0]

inline fn Bot.next(edit self, edit inputs: Row, edit delays: Row, edit doubts: Row) {
  var rolls = [u64(0); lane_count], draws = [u64(0); lane_count]
  for group in 0..group_count {
    edit dice = @dice[group]
    for at in 0..group_size {
      rolls[group_size * group + at] = dice.peek(at)
      dice.step(at)
    }

    if @choices[group_size * group] == 0 { continue }
    for at in 0..group_size {
      seat = group_size * group + at
      draws[seat] = scaled(dice.peek(at), @choices[seat])
      dice.step(at, @choices[seat] != 0)
    }
  }

  // Each of a digest's low three bytes is for one of the rows below.
  var digests = [u32(0); lane_count]
  for seat in 0..lane_count {
    (low, high) = (u32.wrap(rolls[seat]), u32.wrap(rolls[seat] >> 32))
    (fraction, drawn) = (u32.wrap(draws[seat]), u32.wrap(draws[seat] >> 32))
    doubt: u32 = if (fraction == 0) & (@choices[seat] != 0) { 1 } else { 0 }
    digests[seat] = (low & 31) | (walk_eighths(low, high) << 5) | (drawn <<% 8) | (doubt << 16)
  }

  var short_rolls = rows.zeros, numbers = rows.zeros, seat_doubts = rows.zeros
  for seat in 0..lane_count {
    short_rolls[seat] = u8.wrap(digests[seat])
    numbers[seat] = u8.wrap(digests[seat] >> 8)
    seat_doubts[seat] = u8.wrap(digests[seat] >> 16)
  }

  for lane in 0..lane_count {
    seat = @seats[lane] & 63
    (roll, drawn) = (short_rolls[seat], numbers[seat])
    @walk[lane] = if roll & 3 == 0 { walks[roll >> 5] } else { @walk[lane] }
    inputs[lane] = @walk[lane] | if roll & 0b1_1100 == 0 { dash_bit } else { 0 }
    delays[lane] = rows.blend(@jitter[lane], drawn, if drawn == 0 { @lag[lane] } else { 0 })
    doubts[lane] |= seat_doubts[seat]
  }
}

// Returns draw * choices / 2^32. Its high half is the number that `Rng.below` gives, and its low
// half is 0 whenever that would draw again.
inline fn scaled(draw: u64, choices: u32) -> u64 {
  (draw >> 32) * u64(choices) + (((draw & 0xffff_ffff) * u64(choices)) >> 32)
}

// A bot's walk is (roll >> 5) % 5. This returns that many fifths, rounded down to eighths, which is
// 0, 1, 3, 4 or 6. 2^16 is 1 modulo 5, so a roll's quarters add up to something with the same
// remainder. Dividing that by 32 modulo 5 is multiplying it by 3, and the product wraps to leave
// only the fraction.
inline fn walk_eighths(low: u32, high: u32) -> u32 {
  sum = (low & 0xffe0) + (low >> 16) + (high & 0xffff) + (high >> 16)
  (sum *% three_fifths) >> 29
}

const three_fifths: u32 = 0x9999_999a  // In units of 2^-32, rounded up.
