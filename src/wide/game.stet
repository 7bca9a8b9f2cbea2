// The game's rules again, for all the lanes at once. This and the plain version in ../game.stet are
// both proved against ../board.stet, so a change to the rules has to be made in all three.
//
// A loop over the lanes can't branch, so it works out how far each sweeper goes, which may be
// nowhere, and then takes the whole path at once. For the same reason it joins tests with `&`.
part proofs/game, proofs/world

import cpu/simd512
import ../array
import ../board { Board, Pan, Sweeper, World }
import ../game as plain { Direction, Input }
import ../state { Player, player_count }
import ./rows {
  Lane, Row, RowIndex, Rows, blend, byte_in, lane_count, quad_count, quad_of, set_lanes, state_in,
  word_in,
}

// A row for each player, of inputs that have been through `encode`.
pub type InputRows = [Row; player_count]

pub const direction_bits: u8 = 0b11
pub const walk_bit: u8 = 0b100
pub const dash_bit: u8 = 0x80

pub inline fn encode(input: Input) -> u8 {
  claim decoded(result) == input

  codes[Int(input)]
}

pub spec fn decoded(code: u8) -> Input {
  opaque

  claim result.dash == (code & dash_bit != 0)
  claim (result.walk is not none) == (code & walk_bit != 0)
  claim if result.walk is some(direction) { Int(direction) == code & direction_bits }

  walk: Direction? = if code & walk_bit != 0 { Direction.all[code & direction_bits] } else { none }
  Input(walk, dash: code & dash_bit != 0)
}

pub spec fn inputs_in(inputs: InputRows, lane: Lane) -> plain.Inputs {
  [
    decoded(inputs[0][lane]),
    decoded(inputs[1][lane]),
    decoded(inputs[2][lane]),
    decoded(inputs[3][lane]),
  ]
}

const codes: [u8; 10] = array.filled_by(at => code_for(Input.all[at]))

fn code_for(input: Input) -> u8 {
  walk = if input.walk is some(direction) { walk_bit | u8(Int(direction)) } else { 0 }
  if input.dash { walk | dash_bit } else { walk }
}

// Where ../state.stet has the fields. Rows 0 to 7 are the floor's rows of dust.
const rng_row = 8       // and the next three
const clock_row = 12    // and the next
const weather_row = 14  // wind, and the low six bits of calm
const coin_row = 15     // the top bit of calm, coin_square and has_coin

inline fn place_row(player: Player) -> Int { 16 + 4 * player }  // x, y and facing
inline fn pan_row(player: Player) -> Int { 17 + 4 * player }    // load, and the low 4 bits of score
inline fn score_row(player: Player) -> Int { 18 + 4 * player }  // the rest of score
inline fn timer_row(player: Player) -> Int { 19 + 4 * player }  // stun, cooldown and held

const square_bits: u8 = 0x3f
const facing_bits: u8 = 0xc0
const sideways_bit: u8 = 0x40  // It's set in the place of a sweeper who faces east or west.
const load_bits: u8 = 0x0f
const stun_bits: u8 = 0x07
const cooldown_bits: u8 = 0x78
const cooldown_unit: u8 = 0x08
const has_coin_bit: u8 = 0x80

// Each table has 64 bytes, since that's the size that a vector looks up in a single instruction.
const one_bit: [u8; 64] = array.filled_by(at => u8(1) << (at % 8))

// For 8 * facing + steps: what that many steps add to a place, modulo 256.
const strides: [u8; 64] = array.filled_by(at => u8.wrap(offset(Direction.all[at / 8 % 4], at % 8)))

// For the difference of two squares, modulo 64: the facing that leads from one to the other, and
// how many squares lie between them. It's 63 if a dash couldn't get there.
const gaps: [u8; 64] = array.filled_by(gap_for)

// A sweeper moves along a line, which is a row or a column of the floor, with a bit for each
// square. For 8 * facing + its place on that line, this has its course, which is an index of the
// next two.
const courses: [u8; 64] = array.filled_by(at => {
  direction = Direction.all[at / 8 % 4]
  u8(4 * (at % 8) + if direction.dx + direction.dy < 0 { 32 } else { 0 })
})

// For a course + steps: the squares of the line that those steps land on.
const paths: [u8; 64] = array.filled_by(path_for)

// For a course: how many steps of a dash there's room for before the wall.
const rooms: [u8; 64] = array.filled_by(at => u8(path_for(at | plain.dash_length).count_ones()))

fn offset(direction: Direction, steps: Int) -> Int {
  require 0 <= steps < plain.side

  steps * (plain.side * direction.dy + direction.dx)
}

fn gap_for(difference: Int) -> u8 {
  for direction in Direction.all {
    for gap in 0..plain.dash_length {
      if offset(direction, gap + 1).floor_mod(64) == difference {
        return u8(64 * Int(direction) + gap)
      }
    }
  }

  63
}

fn path_for(at: Int) -> u8 {
  var path: u8 = 0
  for steps in 1..=at % 4 {
    square = at / 4 % 8 + if at >= 32 { -steps } else { steps }
    if 0 <= square < plain.side { path |= 1 << square }
  }

  path
}

// Plays one frame in the lanes that the mask `playing` picks, and leaves the others as they are.
pub simd fn step(edit games: Rows, inputs: InputRows, playing: Row) {
  proved require rows.is_mask(playing)
  claim every lane: Lane {
    state_in(games, lane)
      == if playing[lane] == 0 {
        state_in(old games, lane)
      } else {
        plain.step(state_in(old games, lane), inputs_in(inputs, lane))
      }
  } by {
    agrees_with_plain(old games, games, lane, inputs_in(inputs, lane), playing[lane] != 0)
  }

  simd512.enable()
  play(edit games, 0, inputs[0], playing)
  play(edit games, 1, inputs[1], playing)
  play(edit games, 2, inputs[2], playing)
  play(edit games, 3, inputs[3], playing)
  advance_world(edit games, playing)
}

inline fn pick(condition: Bool, picked: u8, other: u8) -> u8 {
  if condition { picked } else { other }
}

// Where one player goes in this frame, in every lane.
type Moves {
  steps: Row = rows.zeros,
  course: Row = rows.zeros,
  line: Row = rows.zeros,  // A bit for the row or the column that it's moving along.
  coins: Row = rows.zeros,
}

inline fn play(edit games: Rows, player: Player, inputs: Row, playing: Row) {
  proved require rows.is_mask(playing)
  claim every lane: Lane {
    board_in(games, lane, (player + 1) % player_count)
      == if playing[lane] == 0 {
        board_in(old games, lane, player).passed_on(player)
      } else {
        board_in(old games, lane, player).after_turn(player, decoded(inputs[lane]))
      }
  } by {
    passing_on(old games, games, lane, player, inputs[lane], playing[lane])
  }

  // In a match that's being shrunk, most players press nothing for most of the time.
  if set_lanes(inputs) == 0 {
    wait(edit games, player, playing)
  } else {
    walk(edit games, player, inputs, playing)
  }
}

inline fn wait(edit games: Rows, player: Player, playing: Row) {
  proved require rows.is_mask(playing)
  claim every lane: Lane {
    board_in(games, lane, player)
      == turn_in(old games, lane, player, 0, playing[lane]).finished(player)
  } by {
    board.standing_still(
      turn_in(old games, lane, player, 0, playing[lane]).board,
      false,
      plain.bins[player],
    )
  }

  for lane in 0..lane_count {
    invariant every each: Lane {
      board_in(games, each, player)
        == if each < lane {
          turn_in(old games, each, player, 0, playing[each]).board
        } else {
          board_in(old games, each, player)
        }
    }

    spec before = games
    run_timers(edit games[timer_row(player)][lane], 0, false, playing[lane])
    prove board_in(games, lane, player) == turn_in(before, lane, player, 0, playing[lane]).board
  }
}

inline fn walk(edit games: Rows, player: Player, inputs: Row, playing: Row) {
  proved require rows.is_mask(playing)
  claim every lane: Lane {
    board_in(games, lane, player)
      == turn_in(old games, lane, player, inputs[lane], playing[lane]).finished(player)
  }

  var moves = Moves {}
  for lane in 0..lane_count {
    invariant every each in lane..lane_count {
      board_in(games, each, player) == board_in(old games, each, player)
    }

    invariant every each in 0..lane {
      turn = turn_in(old games, each, player, inputs[each], playing[each])
      board_in(games, each, player) == turn.moved() and moves.records(each, turn)
    }

    move(edit games, edit moves, lane, player, inputs[lane], playing[lane])
  }

  spec moved = games
  prove every lane: Lane {
    turn = turn_in(old games, lane, player, inputs[lane], playing[lane])
    moves.start(games, lane, player) == turn.board.me and moves.lead_from(lane, turn.board.me)
  }

  loads = sweep(edit games, moves, player)
  for lane in 0..lane_count {
    invariant every each in lane..lane_count {
      board_in(games, each, player) == board_in(moved, each, player)
        .with_dust(moves.pan_after(moved, each, player, moves.steps[each]).dust)
    }

    invariant every each in 0..lane {
      board_in(games, each, player)
        == turn_in(old games, each, player, inputs[each], playing[each]).finished(player)
    }

    spec turn = turn_in(old games, lane, player, inputs[lane], playing[lane])
    score(edit games, moves, lane, player, loads[lane])
    prove board_in(games, lane, player) == turn.finished(player) by {
      unfold turn.board.walked(turn.wanted, turn.is_dashing, plain.bins[player])
    }
  }
}

inline fn run_timers(edit timers: u8, input: u8, is_dashing: Bool, playing: u8) {
  spec before = sweeper_from(0, 0, 0, old timers)
  claim if playing == 0 { timers == old timers }
  claim if playing == 255 {
    sweeper_from(0, 0, 0, timers) == Sweeper {
      ..before,
      stun: max(before.stun - 1, 0),
      cooldown: if is_dashing { plain.dash_cooldown } else { max(before.cooldown - 1, 0) },
      held: input >> 7,
    }
  }

  proof running_timers(timers, input, is_dashing)
  stun = (timers & stun_bits).saturating_sub(1)
  cooled = (timers & cooldown_bits).saturating_sub(cooldown_unit)
  cooldown = pick(is_dashing, plain.dash_cooldown * cooldown_unit, cooled)
  timers = blend(playing, stun | cooldown | (input & dash_bit), timers)
}

inline fn move(
  edit games: Rows,
  edit moves: Moves,
  lane: Lane,
  player: Player,
  input: u8,
  playing: u8,
) {
  proved require playing is 0 | 255
  spec turn = turn_in(old games, lane, player, input, playing)
  claim board_in(games, lane, player) == turn.moved() and moves.records(lane, turn)
  claim only_differ_in(games, old games, lane, player)
  claim every other: Lane { other == lane or moves.is_same_in(old moves, other) }

  (timers, pressed) = (games[timer_row(player)][lane], input & playing)
  is_dashing = (timers == 0) & (pressed & dash_bit != 0)
  is_walking = (timers & stun_bits == 0) & (pressed & walk_bit != 0)
  run_timers(edit games[timer_row(player)][lane], input, is_dashing, playing)

  before = games[place_row(player)][lane]
  place = pick(is_walking, blend(facing_bits, input <<% 6, before), before)
  spec me = turn.board.me
  prove is_dashing == turn.is_dashing
  prove pick(is_dashing, plain.dash_length, pick(is_walking, 1, 0)) == turn.wanted
  prove placed(place).x == me.x and placed(place).y == me.y and placed(place).facing == me.facing
  proof looking_ahead(place)
  is_sideways = place & sideways_bit != 0
  turned = place >> 3  // The facing and the row.
  course = courses[pick(is_sideways, blend(7, place, turned), turned) & 63]
  wanted = min(pick(is_dashing, plain.dash_length, pick(is_walking, 1, 0)), rooms[course & 63])

  first_gap = gap_to(place, games[place_row(rival(player, 0))][lane])
  second_gap = gap_to(place, games[place_row(rival(player, 1))][lane])
  third_gap = gap_to(place, games[place_row(rival(player, 2))][lane])
  steps = min(min(wanted, first_gap), min(second_gap, third_gap))
  prove wanted == min(turn.wanted, me.room())
  prove min(first_gap, wanted) == min(me.gap_to(turn.board.first.square()), wanted) by {
    measuring_a_gap(place, games[place_row(rival(player, 0))][lane])
  }

  prove min(second_gap, wanted) == min(me.gap_to(turn.board.second.square()), wanted) by {
    measuring_a_gap(place, games[place_row(rival(player, 1))][lane])
  }

  prove min(third_gap, wanted) == min(me.gap_to(turn.board.third.square()), wanted) by {
    measuring_a_gap(place, games[place_row(rival(player, 2))][lane])
  }

  prove steps == turn.board.steps(turn.wanted)
  proof striding(place, steps)
  games[place_row(player)][lane] = place +% strides[blend(7, steps, turned) & 63]

  // A bad layout can put two rivals on one square, and then only the first is hit.
  hits = is_dashing & (steps != wanted)
  misses_first = hits & (steps != first_gap)
  knock_over(edit games, lane, rival(player, 0), hits & (steps == first_gap))
  knock_over(edit games, lane, rival(player, 1), misses_first & (steps == second_gap))
  knock_over(edit games, lane, rival(player, 2), misses_first & (steps != second_gap))

  coin = games[coin_row][lane]
  gets_coin = (coin >= has_coin_bit) & (gap_to(place, coin >> 1) < steps)
  prove gets_coin == turn.board.gets_coin(turn.wanted) by { measuring_a_gap(place, coin >> 1) }
  games[coin_row][lane] = pick(gets_coin, coin & ~has_coin_bit, coin)
  prove sweeper_in(games, lane, player) == turn.moved().me
  prove sweeper_in(games, lane, rival(player, 0)) == turn.moved().first
  prove sweeper_in(games, lane, rival(player, 1)) == turn.moved().second
  prove sweeper_in(games, lane, rival(player, 2)) == turn.moved().third
  prove world_in(games, lane) == turn.moved().world

  moves.steps[lane] = steps
  moves.course[lane] = course
  moves.line[lane] = one_bit[pick(is_sideways, turned, place) & 63]
  moves.coins[lane] = pick(gets_coin, 1, 0)
}

type RivalIndex = Int where 0 <= it < player_count - 1

inline fn rival(player: Player, nth: RivalIndex) -> Player {
  if nth < player { nth } else { nth + 1 }
}

// Returns how many squares lie between a sweeper and a square that it's facing, or else 3 or more.
inline fn gap_to(place: u8, square: u8) -> u8 {
  gaps[(square -% place) & square_bits] ^ (place & facing_bits)
}

inline fn knock_over(edit games: Rows, lane: Lane, player: Player, is_hit: Bool) {
  claim sweeper_in(games, lane, player) == sweeper_in(old games, lane, player).knocked_over(is_hit)
  claim every other: Lane, index: RowIndex {
    (other == lane and (index == timer_row(player) or index == pan_row(player)))
      or games[index][other] == (old games)[index][other]
  }

  (timers, pan) = (games[timer_row(player)][lane], games[pan_row(player)][lane])
  games[timer_row(player)][lane] = pick(is_hit, (timers & ~stun_bits) | plain.stun_frames, timers)
  games[pan_row(player)][lane] = pick(is_hit, pan & ~load_bits, pan)
}

// Takes the dust off each lane's path, and returns how much is then in the pan. If that's too much,
// which is rare, it tries again without the path's last square.
inline fn sweep(edit games: Rows, moves: Moves, player: Player) -> Row {
  proved require every lane: Lane { moves.lead_from(lane, moves.start(games, lane, player)) }
  claim every lane: Lane {
    pan = moves.pan_after(old games, lane, player, moves.steps[lane])
    board_in(games, lane, player) == board_in(old games, lane, player).with_dust(pan.dust)
      and result[lane] == pan.load
      and result[lane] <= plain.pan_size
  }

  var steps = rows.zeros
  for lane in 0..lane_count {
    invariant every each in 0..lane { moves.can_stop_at(steps[each], games, each, player) }

    is_full = games[pan_row(player)][lane] & load_bits == plain.pan_size
    steps[lane] = pick(is_full, 0, moves.steps[lane])
    proof a_full_pan_stays_so(games, moves, lane, player)
  }

  loop {
    decreases steps.sum()
    invariant games == old games
    invariant every lane: Lane { moves.can_stop_at(steps[lane], games, lane, player) }

    var floor = [rows.zeros; plain.side], loads = rows.zeros, excess = rows.zeros
    for lane in 0..lane_count {
      invariant every each in 0..lane {
        Pan { dust: word_in(floor, each, 0), load: loads[each] }
            == moves.overfilled(games, each, player, steps[each])
          and (excess[each] == 0) == (loads[each] <= plain.pan_size)
      }

      loads[lane] = try_path(games, edit floor, moves, lane, player, steps[lane])
      excess[lane] = loads[lane] & ~load_bits
    }

    prove every lane: Lane {
      if excess[lane] == 0 {
        moves.pan_after(games, lane, player, moves.steps[lane])
          == Pan { dust: word_in(floor, lane, 0), load: loads[lane] }
      } else {
        steps[lane] > 0 and moves.can_stop_at(steps[lane] - 1, games, lane, player)
      }
    } by {
      trying_a_path(games, moves, lane, player, steps[lane])
    }

    if set_lanes(excess) == 0 {
      lay(edit games, floor)
      return loads
    }

    spec tried = steps
    for lane in 0..lane_count {
      invariant steps.sum() <= tried.sum()
      invariant steps.sum() < tried.sum() or every each in 0..lane { excess[each] == 0 }
      invariant every each: Lane {
        steps[each] == tried[each] - Int(each < lane and excess[each] != 0)
      }

      steps[lane] = steps[lane].saturating_sub(min(excess[lane], 1))
    }
  }
}

// The rows of dust.
type Floor = [Row; plain.side]

// Puts what these steps would leave of one lane's dust in `floor`, and returns the load that they
// would come to, if the pan had no limit.
inline fn try_path(
  games: Rows,
  edit floor: Floor,
  moves: Moves,
  lane: Lane,
  player: Player,
  steps: u8,
) -> u8 {
  proved require moves.lead_from(lane, moves.start(games, lane, player)), steps <= moves.steps[lane]
  claim Pan { dust: word_in(floor, lane, 0), load: result }
    == moves.overfilled(games, lane, player, steps)
  claim every other: Lane {
    other == lane or word_in(floor, other, 0) == word_in(old floor, other, 0)
  }

  is_sideways = games[place_row(player)][lane] & sideways_bit != 0
  path = paths[(moves.course[lane] | steps) & 63]
  (row_bits, column_bits) =
    (pick(is_sideways, moves.line[lane], path), pick(is_sideways, path, moves.line[lane]))

  proof tracing_in_a_lane(games, moves, lane, player, steps)
  (games[pan_row(player)][lane] & load_bits) + lift(games, edit floor, lane, row_bits, column_bits)
}

// Takes the dust from where these rows and columns cross, and returns how many specks that is.
inline fn lift(games: Rows, edit floor: Floor, lane: Lane, row_bits: u8, column_bits: u8) -> u8 {
  spec lifted = swept_by_rows(word_in(games, lane, 0), row_bits, column_bits)
  claim word_in(floor, lane, 0) == lifted.dust and result == lifted.load and result <= 24
  claim every other: Lane {
    other == lane or word_in(floor, other, 0) == word_in(old floor, other, 0)
  }

  spec dust = word_in(games, lane, 0)
  prove every y in 0..plain.side { games[y][lane] == u8.wrap(dust >> (8 * y)) } by { cases y }
  proof unfold swept_by_rows(dust, row_bits, column_bits)

  // A path is in at most three rows, which are next to each other.
  var swept = [u8(0); 3]
  for y in 0..plain.side {
    invariant every each in 0..y {
      floor[each][lane] == u8.wrap(dust >> (8 * each)) & ~on_path(row_bits, column_bits, each)
    }

    invariant every each in 0..plain.side {
      every other: Lane {
        other == lane or floor[each][other] == (old floor)[each][other]
      }
    }

    invariant every k in 0..3 { swept[k] == specks_before(dust, row_bits, column_bits, y, k) }

    (is_on_path, specks) = (row_bits & (1 << y) != 0, games[y][lane] & column_bits)
    floor[y][lane] = pick(is_on_path, games[y][lane] - specks, games[y][lane])
    swept[y % 3] = pick(is_on_path, specks, swept[y % 3])
  }

  u8(swept[0].count_ones()) + u8(swept[1].count_ones()) + u8(swept[2].count_ones())
}

inline fn lay(edit games: Rows, floor: Floor) {
  claim every lane: Lane, player: Player {
    board_in(games, lane, player)
      == board_in(old games, lane, player).with_dust(word_in(floor, lane, 0))
  }

  for y in 0..plain.side {
    invariant every index: RowIndex {
      games[index] == if index < y { floor[index] } else { (old games)[index] }
    }

    games[y] = floor[y]
  }
}

inline fn score(edit games: Rows, moves: Moves, lane: Lane, player: Player, load: u8) {
  proved require load <= plain.pan_size
  spec before = board_in(old games, lane, player)
  spec is_at_bin = moves.steps[lane] != 0 and before.me.square() == plain.bins[player]
  claim board_in(games, lane, player) == before.scored(load, moves.coins[lane] != 0, is_at_bin)
  claim only_differ_in(games, old games, lane, player)

  // A bin is in a corner, so a dash can only end there.
  square = games[place_row(player)][lane] & square_bits
  is_home = (moves.steps[lane] != 0) & (square == u8(plain.bins[player]))
  kept = (games[pan_row(player)][lane] >> 4) + pick(moves.coins[lane] != 0, plain.coin_points, 0)
  low = pick(is_home, kept + (load & load_bits), kept)
  high = games[score_row(player)][lane]
  is_over_limit = low >> 4 > ~high
  games[score_row(player)][lane] = high.saturating_add(low >> 4)
  games[pan_row(player)][lane] = pick(is_over_limit, ~load_bits, low <<% 4) | pick(is_home, 0, load)
  prove sweeper_in(games, lane, player) == before.scored(load, moves.coins[lane] != 0, is_home).me
}

inline fn advance_world(edit games: Rows, playing: Row) {
  proved require rows.is_mask(playing)
  claim every lane: Lane {
    before = board_in(old games, lane, 0)
    board_in(games, lane, 0)
      == if playing[lane] == 0 {
        before
      } else {
        Board { ..before, world: before.world.advanced() }
      }
  }

  roll_dice(edit games, playing)

  spec after_roll = games
  var drops = rows.zeros, gusts = rows.zeros
  for lane in 0..lane_count {
    invariant every each in lane..lane_count {
      board_in(games, each, 0) == board_in(after_roll, each, 0)
    }

    invariant every each in 0..lane {
      has_ticked(
        board_in(after_roll, each, 0),
        board_in(games, each, 0),
        playing[each],
        drops[each],
        gusts[each],
      )
    }

    (drops[lane], gusts[lane]) = tick(edit games, lane, playing[lane])
  }

  // The lanes nearly always agree about the time and the weather.
  spec ticked = games
  if set_lanes(drops) != 0 {
    for lane in 0..lane_count {
      invariant every each: Lane {
        board_in(games, each, 0)
          == board_in(ticked, each, 0).dusted(each < lane and drops[each] != 0)
      }

      drop_dust(edit games, lane, drops[lane] != 0)
    }
  }

  spec dusted = games
  if set_lanes(gusts) != 0 {
    for lane in 0..lane_count {
      invariant every each: Lane {
        board_in(games, each, 0)
          == board_in(dusted, each, 0).gusted(each < lane and gusts[each] != 0)
      }

      blow(edit games, lane, gusts[lane] != 0)
    }
  }
}

// Runs the clock and the calm. Returns whether dust is to fall and a gust to blow, as 0 if not.
inline fn tick(edit games: Rows, lane: Lane, playing: u8) -> (u8, u8) {
  proved require playing is 0 | 255
  claim has_ticked(
    board_in(old games, lane, 0),
    board_in(games, lane, 0),
    playing,
    result.0,
    result.1,
  )
  claim only_differ_in(games, old games, lane, 0)

  one = playing & 1
  clock = games[clock_row][lane] +% one
  carry = pick(clock == 0, one, 0)
  games[clock_row][lane] = clock
  games[clock_row + 1][lane] = games[clock_row + 1][lane] +% carry

  // The calm counts down across two rows, and it's time for a gust if that goes below 0.
  (weather, coin) = (games[weather_row][lane], games[coin_row][lane])
  borrow = pick(weather < 4, one, 0)
  games[weather_row][lane] = weather -% (playing & 4)
  games[coin_row][lane] = coin & ~borrow
  (one & ~clock, borrow & ~coin)
}

// The generator needs all 32 bits at once. So this reads four lanes' bytes from each of its rows,
// and turns them into a number for each of those lanes.
inline fn roll_dice(edit games: Rows, playing: Row) {
  proved require rows.is_mask(playing)
  claim every lane: Lane {
    board_in(games, lane, 0) == board_in(old games, lane, 0).rolled(playing[lane] != 0)
  }

  var words = [[u32(0); quad_count]; 4]
  for part in 0..4 {
    invariant every done in 0..part {
      rows.has_bytes(words[done], games[rng_row + done], quad_count)
    }

    for k in 0..quad_count {
      invariant rows.has_bytes(words[part], games[rng_row + part], k)

      words[part][k] = quad_of(games[rng_row + part], k)
    }
  }

  spec loaded = words
  for k in 0..quad_count {
    invariant every part in 0..4 {
      every each in k..quad_count { words[part][each] == loaded[part][each] }
    }

    invariant every lane in 0..4 * k {
      roll_in(words, lane) == plain.next_roll(rng_in(games, lane))
    }

    (words[0][k], words[1][k], words[2][k], words[3][k]) =
      rolled(words[0][k], words[1][k], words[2][k], words[3][k])
  }

  for part in 0..4 { blend_row(edit games[rng_row + part], playing, words[part]) }

  prove every lane: Lane {
    rng_in(games, lane)
      == if playing[lane] == 0 { rng_in(old games, lane) } else { roll_in(words, lane) }
  }
}

inline fn blend_row(edit row: Row, mask: Row, picked: rows.Quads) {
  claim every lane: Lane {
    row[lane] == blend(mask[lane], byte_in(picked[lane / 4], lane), (old row)[lane])
  }

  for at in 0..quad_count { rows.blend_quad(edit row, at, quad_of(mask, at), picked[at]) }
}

// Takes a quad from each of the generator's rows, and returns them one roll later.
inline fn rolled(a: u32, b: u32, c: u32, d: u32) -> (u32, u32, u32, u32) {
  claim every k in 0..4 {
    roll_from(result.0, result.1, result.2, result.3, k)
      == plain.next_roll(roll_from(a, b, c, d, k))
  }

  (w, x, y, z) = transposed(a, b, c, d)
  transposed(plain.next_roll(w), plain.next_roll(x), plain.next_roll(y), plain.next_roll(z))
}

// Byte i of word j becomes byte j of word i.
inline fn transposed(a: u32, b: u32, c: u32, d: u32) -> (u32, u32, u32, u32) {
  claim are_transposed(result, a, b, c, d)
    and are_transposed((a, b, c, d), result.0, result.1, result.2, result.3)

  (ab_even, ab_odd) = swapped(a, b, 8, 0x00ff_00ff)
  (cd_even, cd_odd) = swapped(c, d, 8, 0x00ff_00ff)
  (first, third) = swapped(ab_even, cd_even, 16, 0xffff)
  (second, fourth) = swapped(ab_odd, cd_odd, 16, 0xffff)
  (first, second, third, fourth)
}

// Swaps the high parts of `a` with the low parts of `b`.
inline fn swapped(a: u32, b: u32, width: Int, low: u32) -> (u32, u32) {
  ((a & low) | ((b <<% width) & ~low), ((a >> width) & low) | (b & ~low))
}

inline fn drop_dust(edit games: Rows, lane: Lane, is_due: Bool) {
  claim board_in(games, lane, 0) == board_in(old games, lane, 0).dusted(is_due) by {
    dropping_dust(old games, games, lane, is_due)
  }

  claim only_differ_in(games, old games, lane, 0)

  roll = games[rng_row + 3][lane]
  speck = pick(is_due, one_bit[roll >> 2], 0)
  for y in 0..plain.side {
    invariant only_dust_differs(games, old games, lane, y)

    games[y][lane] = pick(roll >> 5 == u8(y), games[y][lane] | speck, games[y][lane])
  }
}

inline fn blow(edit games: Rows, lane: Lane, is_due: Bool) {
  proved require not is_due or board_in(games, lane, 0).world.calm < 64
  claim board_in(games, lane, 0) == board_in(old games, lane, 0).gusted(is_due)
  claim only_differ_in(games, old games, lane, 0)

  blow_dust(edit games, lane, is_due)
  spec blown = games
  (roll1, roll2, roll3) =
    (games[rng_row + 1][lane], games[rng_row + 2][lane], games[rng_row + 3][lane])
  calm = plain.min_calm + (roll2 >> 2)
  coin = games[coin_row][lane]
  new_coin = has_coin_bit | ((roll2 & 3) << 5) | ((roll1 >> 4) << 1)
  kept_coin = pick(coin & has_coin_bit != 0, coin, new_coin)
  games[weather_row][lane] = pick(is_due, (roll3 & 3) | (calm <<% 2), games[weather_row][lane])
  games[coin_row][lane] = pick(is_due, kept_coin | (calm >> 6), coin)
  prove world_in(games, lane)
    == if is_due {
      World { ..world_in(blown, lane).gusted(), dust: word_in(blown, lane, 0) }
    } else {
      world_in(blown, lane)
    }
}

inline fn blow_dust(edit games: Rows, lane: Lane, is_due: Bool) {
  spec before = world_in(old games, lane)
  claim word_in(games, lane, 0)
      == if is_due { board.blown(before.dust, before.wind) } else { before.dust } by {
    blowing_dust(old games, games, lane, is_due)
  }

  claim only_dust_differs(games, old games, lane, plain.side)

  wind = games[weather_row][lane] & direction_bits
  var to_north: u8 = 0
  for y in 0..plain.side {
    invariant to_north == if y == 0 { 0 } else { (old games)[y - 1][lane] }

    here = games[y][lane]
    to_south = if y + 1 < plain.side { games[y + 1][lane] } else { 0 }
    blown =
      pick(wind < 2, pick(wind == 0, to_south, here <<% 1), pick(wind == 2, to_north, here >> 1))
    games[y][lane] = pick(is_due, blown, here)
    to_north = here
  }
}
