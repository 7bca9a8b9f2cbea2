// The game's rules again, for all the lanes at once. ../game.stet is the plain version, which the
// tests compare this with, so a change to the rules has to be made in both.
//
// A loop over the lanes can't branch, so it works out a whole dash for every sweeper and then keeps
// as much of it as applies. For the same reason it joins tests with `&`, and not with `and`.
import cpu/simd512
import ../game as plain { Input }
import ../state { Player, player_count }
import ./rows { Lane, Row, Rows, blend, lane_count, set_lanes }

// A row for each player, of inputs that have been through `encode`.
pub type InputRows = [Row; player_count]

pub const direction_bits: u8 = 0b11
pub const walk_bit: u8 = 0b100
pub const dash_bit: u8 = 0x80

pub inline fn encode(input: Input) -> u8 {
  walk = if input.walk is some(direction) { walk_bit | u8(Int(direction)) } else { 0 }
  if input.dash { walk | dash_bit } else { walk }
}

// Where ../state.stet has the fields. Rows 0 to 7 are the floor's rows of dust.
const rng_row = 8       // and the next three
const clock_row = 12    // and the next
const weather_row = 14  // wind, and the low six bits of calm
const coin_row = 15     // the top bit of calm, coin_square and has_coin

inline fn place_row(player: Player) -> Int { 16 + 4 * player }  // x, y and facing
inline fn pan_row(player: Player) -> Int { 17 + 4 * player }    // load, and the low 4 bits of score
inline fn score_row(player: Player) -> Int { 18 + 4 * player }  // the rest of score
inline fn timer_row(player: Player) -> Int { 19 + 4 * player }  // stun, cooldown and held

const square_bits: u8 = 0x3f
const load_bits: u8 = 0x0f
const stun_bits: u8 = 0x07
const cooldown_bits: u8 = 0x78
const cooldown_unit: u8 = 0x08
const has_coin_bit: u8 = 0x80
const nowhere: u8 = 255

// A sweeper moves along a line, which is a row or a column of the floor, with a bit for each
// square. Its course is its place on that line, plus 8 if it faces north or west. These tables give
// the squares that are one, two and three ahead on each course, or 0 for one that's past the wall.
const first_ahead: [u8; 16] = [2, 4, 8, 16, 32, 64, 128, 0, 0, 1, 2, 4, 8, 16, 32, 64]
const second_ahead: [u8; 16] = [4, 8, 16, 32, 64, 128, 0, 0, 0, 0, 1, 2, 4, 8, 16, 32]
const third_ahead: [u8; 16] = [8, 16, 32, 64, 128, 0, 0, 0, 0, 0, 0, 1, 2, 4, 8, 16]
const own_square: [u8; 16] = [1, 2, 4, 8, 16, 32, 64, 128, 1, 2, 4, 8, 16, 32, 64, 128]

// For each direction, what it adds to a course, and what a step adds to a square, modulo 256. A
// table with fewer than 16 bytes would keep its loop from being vectorized.
const backward: [u8; 16] = [8, 0, 0, 8, 0, 0, 0, 0, 0, 0, 0, 0, 0, 0, 0, 0]
const strides: [u8; 16] = [248, 1, 8, 255, 0, 0, 0, 0, 0, 0, 0, 0, 0, 0, 0, 0]

// Plays one frame in the lanes that the mask `playing` picks, and leaves the others as they are.
pub simd fn step(edit games: Rows, inputs: InputRows, playing: Row) {
  simd512.enable()
  play(edit games, 0, inputs[0], playing)
  play(edit games, 1, inputs[1], playing)
  play(edit games, 2, inputs[2], playing)
  play(edit games, 3, inputs[3], playing)
  advance_world(edit games, playing)
}

inline fn pick(condition: Bool, picked: u8, other: u8) -> u8 {
  if condition { picked } else { other }
}

inline fn play(edit games: Rows, player: Player, inputs: Row, playing: Row) {
  // In a match that's being shrunk, most players press nothing for most of the time.
  if set_lanes(inputs) == 0 {
    for lane in 0..lane_count {
      run_timers(edit games[timer_row(player)][lane], 0, false, playing[lane])
    }

    return
  }

  for lane in 0..lane_count {
    play_lane(edit games, lane, player, inputs[lane], playing[lane])
  }
}

inline fn run_timers(edit timers: u8, input: u8, is_dashing: Bool, playing: u8) {
  stun = (timers & stun_bits).saturating_sub(1)
  cooled = (timers & cooldown_bits).saturating_sub(cooldown_unit)
  cooldown = pick(is_dashing, plain.dash_cooldown * cooldown_unit, cooled)
  timers = blend(playing, stun | cooldown | (input & dash_bit), timers)
}

inline fn play_lane(edit games: Rows, lane: Lane, player: Player, input: u8, playing: u8) {
  timers = games[timer_row(player)][lane]
  can_act = ((timers & stun_bits) | ~playing) == 0
  is_dashing = can_act & (timers & cooldown_bits == 0) & (input & ~timers & dash_bit != 0)
  is_walking = can_act & (input & walk_bit != 0)
  run_timers(edit games[timer_row(player)][lane], input, is_dashing, playing)

  place = games[place_row(player)][lane]
  (x, y, square) = (place & 7, (place >> 3) & 7, place & square_bits)
  facing = pick(is_walking, input, place >> 6) & direction_bits
  is_sideways = facing & 1 != 0
  course = Int((pick(is_sideways, x, y) | backward[facing]) & 15)
  (bit1, bit2, bit3) = (first_ahead[course], second_ahead[course], third_ahead[course])
  square1 = square +% strides[facing]
  square2 = square1 +% strides[facing]
  square3 = square2 +% strides[facing]

  tries1 = (is_dashing | is_walking) & (bit1 != 0)
  takes1 = tries1 & is_free(games, lane, player, square1)
  tries2 = takes1 & is_dashing & (bit2 != 0)
  takes2 = tries2 & is_free(games, lane, player, square2)
  tries3 = takes2 & (bit3 != 0)
  takes3 = tries3 & is_free(games, lane, player, square3)
  end = pick(takes3, square3, pick(takes2, square2, pick(takes1, square1, square)))
  games[place_row(player)][lane] = end | (facing << 6)

  // If a dash hit anyone, they're on the last square that it tried.
  var target =
    pick(tries3, square3, pick(tries2, square2, pick(tries1 & is_dashing, square1, nowhere)))
  for nth in 0..player_count - 1 {
    knock_over(edit games, lane, rival(player, nth), edit target)
  }

  across = own_square[pick(is_sideways, y, x)]
  dust = pick(is_sideways, dust_in_row(games, lane, y), dust_in_column(games, lane, across))
  var load = games[pan_row(player)][lane] & load_bits, swept: u8 = 0
  sweep(edit load, edit swept, takes1, dust, bit1)
  sweep(edit load, edit swept, takes2, dust, bit2)
  sweep(edit load, edit swept, takes3, dust, bit3)
  remove_dust(edit games, lane, pick(is_sideways, across, swept), pick(is_sideways, swept, across))

  // This is 64 or more if there's no coin.
  coin = (games[coin_row][lane] ^ has_coin_bit) >> 1
  passed = pick(takes1, square1, nowhere)
  gets_coin = (passed == coin) | (takes2 & (square2 == coin)) | (takes3 & (square3 == coin))
  games[coin_row][lane] =
    pick(gets_coin, coin << 1 | (games[coin_row][lane] & 1), games[coin_row][lane])

  // A bin is in a corner, so a dash can only end there.
  is_home = takes1 & (end == u8(plain.bins[player]))
  var low = games[pan_row(player)][lane] >> 4
  low = pick(gets_coin, low + plain.coin_points, low)
  low = pick(is_home, low + (load & load_bits), low)
  high = games[score_row(player)][lane]
  is_over_limit = low >> 4 > ~high
  games[score_row(player)][lane] = high.saturating_add(low >> 4)
  games[pan_row(player)][lane] = pick(is_over_limit, ~load_bits, low <<% 4) | pick(is_home, 0, load)
}

inline fn square_of(games: Rows, lane: Lane, player: Player) -> u8 {
  games[place_row(player)][lane] & square_bits
}

inline fn rival(player: Player, nth: Int) -> Player {
  if nth < player { nth } else { nth + 1 }
}

inline fn is_free(games: Rows, lane: Lane, player: Player, square: u8) -> Bool {
  (square != square_of(games, lane, rival(player, 0)))
    & (square != square_of(games, lane, rival(player, 1)))
    & (square != square_of(games, lane, rival(player, 2)))
}

// A bad layout can put two rivals on one square, and then only the first is hit.
inline fn knock_over(edit games: Rows, lane: Lane, player: Player, edit target: u8) {
  is_hit = target == square_of(games, lane, player)
  target = pick(is_hit, nowhere, target)
  (timers, pan) = (games[timer_row(player)][lane], games[pan_row(player)][lane])
  games[timer_row(player)][lane] = pick(is_hit, (timers & ~stun_bits) | plain.stun_frames, timers)
  games[pan_row(player)][lane] = pick(is_hit, pan & ~load_bits, pan)
}

inline fn dust_in_row(games: Rows, lane: Lane, y: u8) -> u8 {
  is_odd = y & 1 != 0
  row_0_or_1 = pick(is_odd, games[1][lane], games[0][lane])
  row_2_or_3 = pick(is_odd, games[3][lane], games[2][lane])
  row_4_or_5 = pick(is_odd, games[5][lane], games[4][lane])
  row_6_or_7 = pick(is_odd, games[7][lane], games[6][lane])
  pick(
    y & 4 != 0,
    pick(y & 2 != 0, row_6_or_7, row_4_or_5),
    pick(y & 2 != 0, row_2_or_3, row_0_or_1),
  )
}

inline fn dust_in_column(games: Rows, lane: Lane, column_bit: u8) -> u8 {
  var dust: u8 = 0
  for y in 0..plain.side {
    dust = pick(games[y][lane] & column_bit != 0, dust +% (u8(1) << y), dust)
  }

  dust
}

inline fn sweep(edit load: u8, edit swept: u8, is_there: Bool, dust: u8, bit: u8) {
  sweeps = is_there & (load < plain.pan_size) & (dust & bit != 0)
  load += u8(Int(sweeps))
  swept |= pick(sweeps, bit, 0)
}

// Every square that's in one of these rows and one of these columns has to be dusty.
inline fn remove_dust(edit games: Rows, lane: Lane, row_bits: u8, column_bits: u8) {
  for y in 0..plain.side {
    games[y][lane] =
      pick(row_bits & (u8(1) << y) != 0, games[y][lane] -% column_bits, games[y][lane])
  }
}

inline fn advance_world(edit games: Rows, playing: Row) {
  roll_dice(edit games, playing)

  var drops = rows.zeros, gusts = rows.zeros
  for lane in 0..lane_count {
    one = playing[lane] & 1
    clock = games[clock_row][lane] +% one
    carry = pick(clock == 0, one, 0)
    games[clock_row][lane] = clock
    games[clock_row + 1][lane] = games[clock_row + 1][lane] +% carry
    drops[lane] = one & ~clock

    // The calm counts down across two rows, and it's time for a gust if that goes below 0.
    (weather, coin) = (games[weather_row][lane], games[coin_row][lane])
    borrow = pick(weather < 4, one, 0)
    games[weather_row][lane] = weather -% (playing[lane] & 4)
    games[coin_row][lane] = coin & ~borrow
    gusts[lane] = borrow & ~coin
  }

  // The lanes nearly always agree about the time and the weather.
  if set_lanes(drops) != 0 {
    for lane in 0..lane_count { drop_dust(edit games, lane, drops[lane] != 0) }
  }

  if set_lanes(gusts) != 0 {
    for lane in 0..lane_count { blow(edit games, lane, gusts[lane] != 0) }
  }
}

// The generator needs all 32 bits at once. So this reads four lanes' bytes from each of its rows,
// and turns them into a number for each of those lanes.
inline fn roll_dice(edit games: Rows, playing: Row) {
  var words = [[u32(0); lane_count / 4]; 4]
  for part in 0..4 {
    for k in 0..lane_count / 4 { words[part][k] = games[rng_row + part].load_le32(4 * k) }
  }

  for k in 0..lane_count / 4 {
    (a, b, c, d) = transposed(words[0][k], words[1][k], words[2][k], words[3][k])
    (words[0][k], words[1][k], words[2][k], words[3][k]) =
      transposed(plain.next_roll(a), plain.next_roll(b), plain.next_roll(c), plain.next_roll(d))
  }

  for part in 0..4 {
    edit row = games[rng_row + part]
    for k in 0..lane_count / 4 {
      mask = playing.load_le32(4 * k)
      row.store_le32(4 * k, (words[part][k] & mask) | (row.load_le32(4 * k) & ~mask))
    }
  }
}

// Byte i of word j becomes byte j of word i.
inline fn transposed(a: u32, b: u32, c: u32, d: u32) -> (u32, u32, u32, u32) {
  (ab_even, ab_odd) = swapped(a, b, 8, 0x00ff_00ff)
  (cd_even, cd_odd) = swapped(c, d, 8, 0x00ff_00ff)
  (first, third) = swapped(ab_even, cd_even, 16, 0xffff)
  (second, fourth) = swapped(ab_odd, cd_odd, 16, 0xffff)
  (first, second, third, fourth)
}

// Swaps the high parts of `a` with the low parts of `b`.
inline fn swapped(a: u32, b: u32, width: Int, low: u32) -> (u32, u32) {
  ((a & low) | ((b <<% width) & ~low), ((a >> width) & low) | (b & ~low))
}

inline fn drop_dust(edit games: Rows, lane: Lane, is_due: Bool) {
  roll = games[rng_row + 3][lane]
  speck = pick(is_due, own_square[(roll >> 2) & 7], 0)
  for y in 0..plain.side {
    games[y][lane] = pick(roll >> 5 == u8(y), games[y][lane] | speck, games[y][lane])
  }
}

inline fn blow(edit games: Rows, lane: Lane, is_due: Bool) {
  wind = games[weather_row][lane] & direction_bits
  var to_north: u8 = 0
  for y in 0..plain.side {
    here = games[y][lane]
    to_south = if y + 1 < plain.side { games[y + 1][lane] } else { 0 }
    blown =
      pick(wind < 2, pick(wind == 0, to_south, here <<% 1), pick(wind == 2, to_north, here >> 1))
    games[y][lane] = pick(is_due, blown, here)
    to_north = here
  }

  (roll1, roll2, roll3) =
    (games[rng_row + 1][lane], games[rng_row + 2][lane], games[rng_row + 3][lane])
  calm = plain.min_calm + (roll2 >> 2)
  coin = games[coin_row][lane]
  new_coin = has_coin_bit | ((roll2 & 3) << 5) | ((roll1 >> 4) << 1)
  kept_coin = pick(coin & has_coin_bit != 0, coin, new_coin)
  games[weather_row][lane] = pick(is_due, (roll3 & 3) | (calm <<% 2), games[weather_row][lane])
  games[coin_row][lane] = pick(is_due, kept_coin | (calm >> 6), coin)
}
