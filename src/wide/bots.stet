// Makes up a match for each lane, a frame at a time, so that no match is ever held in memory.
//
// The matches are those of ../bots.stet. That takes all of one player's frames from the generator
// before the next player's, so here each player has a copy that has leapt over the earlier ones.
// Once the match is over, each leap is checked against where the earlier player really ended.
part proofs/bots

import random { Rng }
import cpu/simd512
import ../array
import ../bots as plain { Lag, Link }
import ../game as plain_game { Input }
import ../runs { Frame }
import ../script { Cast, Seed, choices_of, lag_of, peeked, stepped }
import ../state { Player, player_count }
import ./dice { Dice, Die, Leap, group_count, group_size }
import ./game { InputRows, dash_bit, decoded }
import ./rows { Lane, Row, lane_count }

// One frame of each lane's match.
pub data Frames {
  inputs: InputRows = [rows.zeros; player_count],
  delays: [Row; player_count] = [rows.zeros; player_count],
}

pub spec fn Frames.has(self, lane: Lane, frame: Frame) -> Bool {
  every player: Player {
    decoded(@inputs[player][lane]) == frame.inputs[player]
      and @delays[player][lane] == frame.delays[player]
  }
}

type Seat = Int where 0 <= it < lane_count

// One player in every lane. About half of the links take a second draw in each frame, for the
// delay. So that whole groups of generators can skip it, those links get the first seats.
type Bot {
  // For each seat: its generator, and how many values its delay is drawn from, or else 0.
  dice: [Dice; group_count] = [Dice(); group_count],
  choices: [u32; lane_count] = [0; lane_count],

  seats: Row = rows.zeros,
  lag: Row = rows.zeros,
  jitter: Row = rows.zeros,  // A mask of the lanes whose delay is the number that's drawn.
  walk: Row = rows.zeros,
}

pub type Bots {
  players: [Bot; player_count],
  pub readonly casts: [Cast; lane_count],
  pub readonly frames_made: Size = 0,

  // Very rarely the library throws a draw away and takes another, which moves every later draw
  // along. This isn't 0 in a lane where that may have happened, so that its match may be wrong.
  doubts: Row = rows.zeros,
}
  claim every player: Player {
    @players[player].plays(@casts, player, @frames_made, @doubts)
  }

// The matches that have these numbers, with `leap` made for their count of frames.
pub fn Bots.new(seed: Int, numbers: [Int; lane_count], leap: Leap, max_delay: Lag) -> Bots {
  claim result.frames_made == 0
  claim every lane: Lane {
    result.casts[lane].opens(seed, numbers[lane]) and result.casts[lane].max_delay == max_delay
  }

  var casts: [Cast; lane_count] = array.filled_by(lane => {
    (origin, local_player) = plain.opening(seed, numbers[lane])
    Cast { origins: [origin; player_count], local_player, max_delay }
  })

  var players = [Bot {}; player_count]
  for player in 0..player_count {
    invariant every done in 0..player { players[done].plays(casts, done, 0, rows.zeros) }

    players[player] = Bot(casts, player)
    if player + 1 < player_count {
      spec before = casts
      players[player].guess_next_origins(edit casts, player + 1, leap)
      prove every done in 0..=player { players[done].plays(casts, done, 0, rows.zeros) } by {
        prove every lane: Lane { casts[lane].script(done) == before[lane].script(done) }
      }
    }
  }

  Bots { players, casts }
}

fn Bot.new(casts: [Cast; lane_count], player: Player) -> Bot {
  claim result.plays(casts, player, 0, rows.zeros)

  // The links that draw fill the seats from the front, and the others from the back.
  var bot = Bot {}, front = 0, back = lane_count
  for lane, cast in casts {
    invariant 0 <= front and back <= lane_count and back - front == lane_count - lane
    invariant every seat: Seat {
      (bot.choices[seat] != 0) == (seat < front) and bot.choices[seat] <= 256
    }

    invariant every done in 0..lane {
      part = casts[done].script(player)
      not (front <= bot.seats[done] < back)
        and bot.has_link(done, part.link)
        and bot.seed_in(done) == part.start
    }

    (link, rng) =
      plain.connection(cast.origins[player], player == cast.local_player, cast.max_delay)
    has_draw = link is :jittery(_) | :spiky(_)
    seat = if has_draw { front } else { back - 1 }
    if has_draw { front += 1 } else { back -= 1 }
    bot.connect(lane, seat, link, rng)
  }

  bot
}

fn Bot.connect(edit self, lane: Lane, seat: Seat, link: Link, rng: Rng) {
  claim @seats[lane] == seat and @has_link(lane, link) and @seed_in(lane) == rng.stand_in()
  claim every other: Seat {
    other == seat
      or (@choices[other] == (old @choices)[other]
        and seed_at(@dice, other) == seed_at(old @dice, other))
  }

  claim every other: Lane {
    other == lane
      or (@seats[other] == (old @seats)[other]
        and @lag[other] == (old @lag)[other]
        and @jitter[other] == (old @jitter)[other])
  }

  @seats[lane] = u8(seat)
  @dice[seat / group_size].set(seat % group_size, rng)
  (@lag[lane], @choices[seat], @jitter[lane]) = match link {
    :local => (0, 0, 0)
    :steady(lag) => (u8(lag), 0, 0)
    :jittery(lag) => (u8(lag), u32(lag + 1), 255)
    :spiky(lag) => (u8(lag), plain.spike_odds, 0)
  }
}

// Leaps to where this bot will end, which is where the next player's draws begin. A frame takes one
// draw for the input, and perhaps another for the delay.
fn Bot.guess_next_origins(self, edit casts: [Cast; lane_count], next_player: Player, leap: Leap) {
  claim every lane: Lane { only_differ_for(next_player, casts[lane], (old casts)[lane]) }

  var once = @dice, twice = @dice
  for group in 0..group_count {
    once[group] = @dice[group].after(leap)
    if @choices[group_size * group] != 0 { twice[group] = once[group].after(leap) }
  }

  for lane in 0..lane_count {
    seat = @seat_of(lane)
    end = if @choices[seat] == 0 { seed_at(once, seat) } else { seed_at(twice, seat) }

    // Only a wrong leap could land on all zeros, and `is_sure_of` catches any wrong leap.
    if Rng.from_stand_in(end) is some(rng) { casts[lane].origins[next_player] = rng }
  }
}

inline fn Bot.seat_of(self, lane: Lane) -> Seat { @seats[lane] & 63 }

inline fn Bot.seed_in(self, lane: Lane) -> Seed { seed_at(@dice, @seat_of(lane)) }

inline fn seed_at(dice: [Dice; group_count], seat: Seat) -> Seed {
  dice[seat / group_size].seed(seat % group_size)
}

// Whether the frames that one lane has been given are surely the whole of the plain bots' match.
pub fn Bots.is_sure_of(self, lane: Lane) -> Bool {
  claim if result { @casts[lane].is_unbroken(@frames_made) }

  prove every player: Player {
    @players[player].is_at(lane, @casts[lane].script(player), @frames_made, @doubts[lane])
  }

  for player in 1..player_count {
    if @players[player - 1].seed_in(lane) != @casts[lane].origins[player].stand_in() {
      return false
    }
  }

  @doubts[lane] == 0
}

// Returns the latest that an input can be in one lane.
pub fn Bots.longest_delay(self, lane: Lane) -> u8 {
  claim every player: Player { lag_of(@casts[lane].script(player).link) <= result }

  prove every player: Player {
    @players[player].lag[lane] == lag_of(@casts[lane].script(player).link)
  } by {
    unfold @players[player].plays(@casts, player, @frames_made, @doubts)
  }

  var longest: u8 = 0
  for bot in @players { longest = max(longest, bot.lag[lane]) }
  longest
}

pub simd fn Bots.next(edit self, edit frames: Frames) {
  require @frames_made < runs.max_frames
  claim @frames_made == old @frames_made + 1
  claim every player: Player {
    has_frame(frames.inputs[player], frames.delays[player], @casts, player, old @frames_made)
  }

  simd512.enable()
  for player in 0..player_count {
    invariant every each: Player {
      @players[each].plays(@casts, each, @frames_made + Int(each < player), @doubts)
    }

    spec (before, doubts) = (@players, @doubts)
    @players[player].next(edit frames.inputs[player], edit frames.delays[player], edit @doubts)
    proof playing_on(
      before[player],
      @players[player],
      @casts,
      player,
      @frames_made,
      doubts,
      @doubts,
      frames.inputs[player],
      frames.delays[player],
    )
  }

  @frames_made += 1
}

// The encoded walk for each result of `walk_eighths`: north, east, south, west, and standing still.
const walks: [u8; 16] = [4, 5, 0, 6, 7, 0, 0, 0, 0, 0, 0, 0, 0, 0, 0, 0]

// What each seat's draws come to in one frame.
type Draws { short_rolls: Row = rows.zeros, numbers: Row = rows.zeros, doubts: Row = rows.zeros }

inline fn Bot.next(edit self, edit inputs: Row, edit delays: Row, edit doubts: Row) {
  proved require draw_first(@choices)
  claim self == Bot { ..old self, dice: @dice, walk: @walk }
  claim every lane: Lane {
    (old self).leads_to(self, lane, inputs[lane], delays[lane], doubts[lane])
      and (doubts[lane] != 0 or (old doubts)[lane] == 0)
  }

  draws = draw(edit @dice, @choices)
  for lane in 0..lane_count {
    seat = @seats[lane] & 63
    roll = draws.short_rolls[seat]
    @walk[lane] = walk_after(roll, @walk[lane])
    inputs[lane] = input_for(roll, @walk[lane])
    delays[lane] = delay_for(draws.numbers[seat], @lag[lane], @jitter[lane])
    doubts[lane] |= draws.doubts[seat]
  }
}

inline fn walk_after(short_roll: u8, walk: u8) -> u8 {
  if short_roll & 3 == 0 { walks[short_roll >> 5] } else { walk }
}

inline fn input_for(short_roll: u8, walk: u8) -> u8 {
  walk | if short_roll & 0b1_1100 == 0 { dash_bit } else { 0 }
}

inline fn delay_for(number: u8, lag: u8, jitter: u8) -> u8 {
  rows.blend(jitter, number, if number == 0 { lag } else { 0 })
}

// Takes one frame's draws from every seat's generator.
inline fn draw(edit dice: [Dice; group_count], choices: [u32; lane_count]) -> Draws {
  proved require draw_first(choices)
  claim every seat: Seat {
    before = seed_at(old dice, seat)
    seed_at(dice, seat) == seed_after(before, choices[seat])
      and result.short_rolls[seat] == short_roll_of(peeked(before))
      and result.numbers[seat] == u8.wrap(scaled_draw(before, choices[seat]) >> 32)
      and (result.doubts[seat] != 0)
        == (u32.wrap(scaled_draw(before, choices[seat])) == 0 and choices[seat] != 0)
  }

  var rolls = [u64(0); lane_count], draws = [u64(0); lane_count]
  for group in 0..group_count {
    invariant every each in group..group_count { dice[each] == (old dice)[each] }
    invariant every seat in group_size * group..lane_count { draws[seat] == 0 }
    invariant every seat in 0..group_size * group {
      before = seed_at(old dice, seat)
      seed_at(dice, seat) == seed_after(before, choices[seat])
        and rolls[seat] == peeked(before)
        and draws[seat] == scaled_draw(before, choices[seat])
    }

    roll_group(edit dice[group], group, edit rolls)
    if choices[group_size * group] != 0 { draw_group(edit dice[group], group, choices, edit draws) }
  }

  // Each of a digest's low three bytes is for one of the rows below.
  var digests = [u32(0); lane_count]
  for seat in 0..lane_count {
    invariant every done in 0..seat {
      is_digest(digests[done], rolls[done], draws[done], choices[done])
    }

    digests[seat] = digest(rolls[seat], draws[seat], choices[seat])
  }

  var made = Draws {}
  for seat in 0..lane_count {
    invariant every done in 0..seat {
      made.short_rolls[done] == u8.wrap(digests[done])
        and made.numbers[done] == u8.wrap(digests[done] >> 8)
        and made.doubts[done] == u8.wrap(digests[done] >> 16)
    }

    made.short_rolls[seat] = u8.wrap(digests[seat])
    made.numbers[seat] = u8.wrap(digests[seat] >> 8)
    made.doubts[seat] = u8.wrap(digests[seat] >> 16)
  }

  made
}

type Group = Int where 0 <= it < group_count

inline fn roll_group(edit dice: Dice, group: Group, edit rolls: [u64; lane_count]) {
  claim every at: Die { dice.seed(at) == stepped((old dice).seed(at)) }
  claim every seat: Seat {
    rolls[seat]
      == if seat / group_size == group {
        peeked((old dice).seed(seat % group_size))
      } else {
        (old rolls)[seat]
      }
  }

  for at in 0..group_size {
    invariant every each: Die {
      dice.seed(each)
        == if each < at { stepped((old dice).seed(each)) } else { (old dice).seed(each) }
    }

    rolls[group_size * group + at] = dice.peek(at)
    dice.step(at)
  }
}

inline fn draw_group(
  edit dice: Dice,
  group: Group,
  choices: [u32; lane_count],
  edit draws: [u64; lane_count],
) {
  claim every at: Die {
    dice.seed(at)
      == if choices[group_size * group + at] != 0 {
        stepped((old dice).seed(at))
      } else {
        (old dice).seed(at)
      }
  }

  claim every seat: Seat {
    draws[seat]
      == if seat / group_size == group {
        high_product(peeked((old dice).seed(seat % group_size)), choices[seat])
      } else {
        (old draws)[seat]
      }
  }

  for at in 0..group_size {
    invariant every each: Die {
      dice.seed(each)
        == if each < at and choices[group_size * group + each] != 0 {
          stepped((old dice).seed(each))
        } else {
          (old dice).seed(each)
        }
    }

    draws[group_size * group + at] = scaled(dice.peek(at), choices[group_size * group + at])
    dice.step(at, choices[group_size * group + at] != 0)
  }
}

inline fn digest(roll: u64, product: u64, choices: u32) -> u32 {
  proved require product >> 32 < 256
  claim is_digest(result, roll, product, choices)

  (low, high) = (u32.wrap(roll), u32.wrap(roll >> 32))
  (fraction, drawn) = (u32.wrap(product), u32.wrap(product >> 32))
  doubt: u32 = if (fraction == 0) & (choices != 0) { 1 } else { 0 }
  (low & 31) | (walk_eighths(low, high) << 5) | (drawn <<% 8) | (doubt << 16)
}

// Returns number * choices / 2^32. Its high half is what `Rng.below` gives, and its low
// half is 0 whenever that would draw again.
inline fn scaled(number: u64, choices: u32) -> u64 {
  claim result == high_product(number, choices)

  (number >> 32) * u64(choices) + (((number & 0xffff_ffff) * u64(choices)) >> 32)
}

// A bot's walk is (roll >> 5) % 5. This returns that many fifths, rounded down to eighths, which is
// 0, 1, 3, 4 or 6. 2^16 is 1 modulo 5, so a roll's quarters add up to something with the same
// remainder. Dividing that by 32 modulo 5 is multiplying it by 3, and the product wraps to leave
// only the fraction.
inline fn walk_eighths(low: u32, high: u32) -> u32 {
  claim result == eighths_of(((4_294_967_296 * Int(high) + low) / 32) % 5)

  sum = (low & 0xffe0) + (low >> 16) + (high & 0xffff) + (high >> 16)
  proof folding(low, high)
  proof taking_fifths(sum)  // The sum is too small for the rounding of three_fifths to show.
  (sum *% three_fifths) >> 29
}

const three_fifths: u32 = 0x9999_999a  // In units of 2^-32, rounded up.
