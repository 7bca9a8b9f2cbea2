// The game's rules again, for all the lanes at once. ../game.stet is the plain version, which the
// tests compare this with, so a change to the rules has to be made in both.
//
// A loop over the lanes can't branch, so it works out how far each sweeper goes, which may be
// nowhere, and then takes the whole path at once. For the same reason it joins tests with `&`.
import cpu/simd512
import ../array
import ../game as plain { Direction, Input }
import ../state { Player, player_count }
import ./rows { Lane, Row, Rows, blend, lane_count, set_lanes }

// A row for each player, of inputs that have been through `encode`.
pub type InputRows = [Row; player_count]

pub const direction_bits: u8 = 0b11
pub const walk_bit: u8 = 0b100
pub const dash_bit: u8 = 0x80

pub inline fn encode(input: Input) -> u8 { codes[Int(input)] }

const codes: [u8; 10] = array.filled_by(at => code_for(Input.all[at]))

fn code_for(input: Input) -> u8 {
  walk = if input.walk is some(direction) { walk_bit | u8(Int(direction)) } else { 0 }
  if input.dash { walk | dash_bit } else { walk }
}

// Where ../state.stet has the fields. Rows 0 to 7 are the floor's rows of dust.
const rng_row = 8       // and the next three
const clock_row = 12    // and the next
const weather_row = 14  // wind, and the low six bits of calm
const coin_row = 15     // the top bit of calm, coin_square and has_coin

inline fn place_row(player: Player) -> Int { 16 + 4 * player }  // x, y and facing
inline fn pan_row(player: Player) -> Int { 17 + 4 * player }    // load, and the low 4 bits of score
inline fn score_row(player: Player) -> Int { 18 + 4 * player }  // the rest of score
inline fn timer_row(player: Player) -> Int { 19 + 4 * player }  // stun, cooldown and held

const square_bits: u8 = 0x3f
const facing_bits: u8 = 0xc0
const sideways_bit: u8 = 0x40  // It's set in the place of a sweeper who faces east or west.
const load_bits: u8 = 0x0f
const stun_bits: u8 = 0x07
const cooldown_bits: u8 = 0x78
const cooldown_unit: u8 = 0x08
const has_coin_bit: u8 = 0x80

// Each table has 64 bytes, since that's the size that a vector looks up in a single instruction.
const one_bit: [u8; 64] = array.filled_by(at => u8(1) << (at % 8))

// For 8 * facing + steps: what that many steps add to a place, modulo 256.
const strides: [u8; 64] = array.filled_by(at => u8.wrap(offset(Direction.all[at / 8 % 4], at % 8)))

// For the difference of two squares, modulo 64: the facing that leads from one to the other, and
// how many squares lie between them. It's 63 if a dash couldn't get there.
const gaps: [u8; 64] = array.filled_by(gap_for)

// A sweeper moves along a line, which is a row or a column of the floor, with a bit for each
// square. For 8 * facing + its place on that line, this has its course, which is an index of the
// next two.
const courses: [u8; 64] = array.filled_by(at => {
  direction = Direction.all[at / 8 % 4]
  u8(4 * (at % 8) + if direction.dx + direction.dy < 0 { 32 } else { 0 })
})

// For a course + steps: the squares of the line that those steps land on.
const paths: [u8; 64] = array.filled_by(path_for)

// For a course: how many steps of a dash there's room for before the wall.
const rooms: [u8; 64] = array.filled_by(at => u8(path_for(at | plain.dash_length).count_ones()))

fn offset(direction: Direction, steps: Int) -> Int {
  steps * (plain.side * direction.dy + direction.dx)
}

fn gap_for(difference: Int) -> u8 {
  for direction in Direction.all {
    for gap in 0..plain.dash_length {
      if offset(direction, gap + 1).floor_mod(64) == difference {
        return u8(64 * Int(direction) + gap)
      }
    }
  }

  63
}

fn path_for(at: Int) -> u8 {
  var path: u8 = 0
  for steps in 1..=at % 4 {
    square = at / 4 % 8 + if at >= 32 { -steps } else { steps }
    if 0 <= square < plain.side { path |= 1 << square }
  }

  path
}

// Plays one frame in the lanes that the mask `playing` picks, and leaves the others as they are.
pub simd fn step(edit games: Rows, inputs: InputRows, playing: Row) {
  simd512.enable()
  play(edit games, 0, inputs[0], playing)
  play(edit games, 1, inputs[1], playing)
  play(edit games, 2, inputs[2], playing)
  play(edit games, 3, inputs[3], playing)
  advance_world(edit games, playing)
}

inline fn pick(condition: Bool, picked: u8, other: u8) -> u8 {
  if condition { picked } else { other }
}

// Where one player goes in this frame, in every lane.
type Moves {
  steps: Row = rows.zeros,
  course: Row = rows.zeros,
  line: Row = rows.zeros,  // A bit for the row or the column that it's moving along.
  coins: Row = rows.zeros,
}

inline fn play(edit games: Rows, player: Player, inputs: Row, playing: Row) {
  // In a match that's being shrunk, most players press nothing for most of the time.
  if set_lanes(inputs) == 0 {
    for lane in 0..lane_count {
      run_timers(edit games[timer_row(player)][lane], 0, false, playing[lane])
    }

    return
  }

  var moves = Moves {}
  for lane in 0..lane_count {
    move(edit games, edit moves, lane, player, inputs[lane], playing[lane])
  }

  loads = sweep(edit games, moves, player)
  for lane in 0..lane_count { score(edit games, moves, lane, player, loads[lane]) }
}

inline fn run_timers(edit timers: u8, input: u8, is_dashing: Bool, playing: u8) {
  stun = (timers & stun_bits).saturating_sub(1)
  cooled = (timers & cooldown_bits).saturating_sub(cooldown_unit)
  cooldown = pick(is_dashing, plain.dash_cooldown * cooldown_unit, cooled)
  timers = blend(playing, stun | cooldown | (input & dash_bit), timers)
}

inline fn move(
  edit games: Rows,
  edit moves: Moves,
  lane: Lane,
  player: Player,
  input: u8,
  playing: u8,
) {
  (timers, pressed) = (games[timer_row(player)][lane], input & playing)
  is_dashing = (timers == 0) & (pressed & dash_bit != 0)
  is_walking = (timers & stun_bits == 0) & (pressed & walk_bit != 0)
  run_timers(edit games[timer_row(player)][lane], input, is_dashing, playing)

  before = games[place_row(player)][lane]
  place = pick(is_walking, blend(facing_bits, input <<% 6, before), before)
  is_sideways = place & sideways_bit != 0
  turned = place >> 3  // The facing and the row.
  course = courses[pick(is_sideways, blend(7, place, turned), turned) & 63]
  wanted = min(pick(is_dashing, plain.dash_length, pick(is_walking, 1, 0)), rooms[course & 63])

  first_gap = gap_to(place, games[place_row(rival(player, 0))][lane])
  second_gap = gap_to(place, games[place_row(rival(player, 1))][lane])
  third_gap = gap_to(place, games[place_row(rival(player, 2))][lane])
  steps = min(min(wanted, first_gap), min(second_gap, third_gap))
  games[place_row(player)][lane] = place +% strides[blend(7, steps, turned) & 63]

  // A bad layout can put two rivals on one square, and then only the first is hit.
  hits = is_dashing & (steps != wanted)
  misses_first = hits & (steps != first_gap)
  knock_over(edit games, lane, rival(player, 0), hits & (steps == first_gap))
  knock_over(edit games, lane, rival(player, 1), misses_first & (steps == second_gap))
  knock_over(edit games, lane, rival(player, 2), misses_first & (steps != second_gap))

  coin = games[coin_row][lane]
  gets_coin = (coin >= has_coin_bit) & (gap_to(place, coin >> 1) < steps)
  games[coin_row][lane] = pick(gets_coin, coin & ~has_coin_bit, coin)

  moves.steps[lane] = steps
  moves.course[lane] = course
  moves.line[lane] = one_bit[pick(is_sideways, turned, place) & 63]
  moves.coins[lane] = pick(gets_coin, 1, 0)
}

inline fn rival(player: Player, nth: Int) -> Player {
  if nth < player { nth } else { nth + 1 }
}

// Returns how many squares lie between a sweeper and a square that it's facing, or else 3 or more.
inline fn gap_to(place: u8, square: u8) -> u8 {
  gaps[(square -% place) & square_bits] ^ (place & facing_bits)
}

inline fn knock_over(edit games: Rows, lane: Lane, player: Player, is_hit: Bool) {
  (timers, pan) = (games[timer_row(player)][lane], games[pan_row(player)][lane])
  games[timer_row(player)][lane] = pick(is_hit, (timers & ~stun_bits) | plain.stun_frames, timers)
  games[pan_row(player)][lane] = pick(is_hit, pan & ~load_bits, pan)
}

// Takes the dust off each lane's path, and returns how much is then in the pan. If that's too much,
// which is rare, it tries again without the path's last square.
inline fn sweep(edit games: Rows, moves: Moves, player: Player) -> Row {
  var steps = rows.zeros
  for lane in 0..lane_count {
    is_full = games[pan_row(player)][lane] & load_bits == plain.pan_size
    steps[lane] = pick(is_full, 0, moves.steps[lane])
  }

  loop {
    var floor = [rows.zeros; plain.side], loads = rows.zeros, excess = rows.zeros
    for lane in 0..lane_count {
      is_sideways = games[place_row(player)][lane] & sideways_bit != 0
      path = paths[(moves.course[lane] | steps[lane]) & 63]
      (row_bits, column_bits) =
        (pick(is_sideways, moves.line[lane], path), pick(is_sideways, path, moves.line[lane]))

      // A path is in at most three rows, which are next to each other.
      var swept = [u8(0); 3]
      for y in 0..plain.side {
        (is_on_path, specks) = (row_bits & (1 << y) != 0, games[y][lane] & column_bits)
        floor[y][lane] = pick(is_on_path, games[y][lane] - specks, games[y][lane])
        swept[y % 3] = pick(is_on_path, specks, swept[y % 3])
      }

      count = u8(swept[0].count_ones()) + u8(swept[1].count_ones()) + u8(swept[2].count_ones())
      loads[lane] = (games[pan_row(player)][lane] & load_bits) + count
      excess[lane] = loads[lane] & ~load_bits
    }

    if set_lanes(excess) == 0 {
      for y in 0..plain.side { games[y] = floor[y] }
      return loads
    }

    for lane in 0..lane_count {
      steps[lane] = steps[lane].saturating_sub(min(excess[lane], 1))
    }
  }
}

inline fn score(edit games: Rows, moves: Moves, lane: Lane, player: Player, load: u8) {
  // A bin is in a corner, so a dash can only end there.
  square = games[place_row(player)][lane] & square_bits
  is_home = (moves.steps[lane] != 0) & (square == u8(plain.bins[player]))
  kept = (games[pan_row(player)][lane] >> 4) + pick(moves.coins[lane] != 0, plain.coin_points, 0)
  low = pick(is_home, kept + (load & load_bits), kept)
  high = games[score_row(player)][lane]
  is_over_limit = low >> 4 > ~high
  games[score_row(player)][lane] = high.saturating_add(low >> 4)
  games[pan_row(player)][lane] = pick(is_over_limit, ~load_bits, low <<% 4) | pick(is_home, 0, load)
}

inline fn advance_world(edit games: Rows, playing: Row) {
  roll_dice(edit games, playing)

  var drops = rows.zeros, gusts = rows.zeros
  for lane in 0..lane_count {
    one = playing[lane] & 1
    clock = games[clock_row][lane] +% one
    carry = pick(clock == 0, one, 0)
    games[clock_row][lane] = clock
    games[clock_row + 1][lane] = games[clock_row + 1][lane] +% carry
    drops[lane] = one & ~clock

    // The calm counts down across two rows, and it's time for a gust if that goes below 0.
    (weather, coin) = (games[weather_row][lane], games[coin_row][lane])
    borrow = pick(weather < 4, one, 0)
    games[weather_row][lane] = weather -% (playing[lane] & 4)
    games[coin_row][lane] = coin & ~borrow
    gusts[lane] = borrow & ~coin
  }

  // The lanes nearly always agree about the time and the weather.
  if set_lanes(drops) != 0 {
    for lane in 0..lane_count { drop_dust(edit games, lane, drops[lane] != 0) }
  }

  if set_lanes(gusts) != 0 {
    for lane in 0..lane_count { blow(edit games, lane, gusts[lane] != 0) }
  }
}

// The generator needs all 32 bits at once. So this reads four lanes' bytes from each of its rows,
// and turns them into a number for each of those lanes.
inline fn roll_dice(edit games: Rows, playing: Row) {
  var words = [[u32(0); lane_count / 4]; 4]
  for part in 0..4 {
    for k in 0..lane_count / 4 { words[part][k] = games[rng_row + part].load_le32(4 * k) }
  }

  for k in 0..lane_count / 4 {
    (a, b, c, d) = transposed(words[0][k], words[1][k], words[2][k], words[3][k])
    (words[0][k], words[1][k], words[2][k], words[3][k]) =
      transposed(plain.next_roll(a), plain.next_roll(b), plain.next_roll(c), plain.next_roll(d))
  }

  for part in 0..4 {
    edit row = games[rng_row + part]
    for k in 0..lane_count / 4 {
      mask = playing.load_le32(4 * k)
      row.store_le32(4 * k, (words[part][k] & mask) | (row.load_le32(4 * k) & ~mask))
    }
  }
}

// Byte i of word j becomes byte j of word i.
inline fn transposed(a: u32, b: u32, c: u32, d: u32) -> (u32, u32, u32, u32) {
  (ab_even, ab_odd) = swapped(a, b, 8, 0x00ff_00ff)
  (cd_even, cd_odd) = swapped(c, d, 8, 0x00ff_00ff)
  (first, third) = swapped(ab_even, cd_even, 16, 0xffff)
  (second, fourth) = swapped(ab_odd, cd_odd, 16, 0xffff)
  (first, second, third, fourth)
}

// Swaps the high parts of `a` with the low parts of `b`.
inline fn swapped(a: u32, b: u32, width: Int, low: u32) -> (u32, u32) {
  ((a & low) | ((b <<% width) & ~low), ((a >> width) & low) | (b & ~low))
}

inline fn drop_dust(edit games: Rows, lane: Lane, is_due: Bool) {
  roll = games[rng_row + 3][lane]
  speck = pick(is_due, one_bit[roll >> 2], 0)
  for y in 0..plain.side {
    games[y][lane] = pick(roll >> 5 == u8(y), games[y][lane] | speck, games[y][lane])
  }
}

inline fn blow(edit games: Rows, lane: Lane, is_due: Bool) {
  wind = games[weather_row][lane] & direction_bits
  var to_north: u8 = 0
  for y in 0..plain.side {
    here = games[y][lane]
    to_south = if y + 1 < plain.side { games[y + 1][lane] } else { 0 }
    blown =
      pick(wind < 2, pick(wind == 0, to_south, here <<% 1), pick(wind == 2, to_north, here >> 1))
    games[y][lane] = pick(is_due, blown, here)
    to_north = here
  }

  (roll1, roll2, roll3) =
    (games[rng_row + 1][lane], games[rng_row + 2][lane], games[rng_row + 3][lane])
  calm = plain.min_calm + (roll2 >> 2)
  coin = games[coin_row][lane]
  new_coin = has_coin_bit | ((roll2 & 3) << 5) | ((roll1 >> 4) << 1)
  kept_coin = pick(coin & has_coin_bit != 0, coin, new_coin)
  games[weather_row][lane] = pick(is_due, (roll3 & 3) | (calm <<% 2), games[weather_row][lane])
  games[coin_row][lane] = pick(is_due, kept_coin | (calm >> 6), coin)
}
