// How the rows hold a board, and what the tables' tricks come to.
part of game

spec fn sweeper_from(place: u8, pan: u8, score: u8, timers: u8) -> Sweeper {
  Sweeper {
    x: place & 7,
    y: (place >> 3) & 7,
    facing: place >> 6,
    load: pan & 15,
    score: 16 * Int(score) + (pan >> 4),
    stun: timers & 7,
    cooldown: (timers >> 3) & 15,
    held: timers >> 7,
  }
}

spec fn sweeper_in(games: Rows, lane: Lane, player: Player) -> Sweeper {
  sweeper_from(
    games[place_row(player)][lane],
    games[pan_row(player)][lane],
    games[score_row(player)][lane],
    games[timer_row(player)][lane],
  )
}

spec fn rng_in(games: Rows, lane: Lane) -> u32 {
  u32(games[rng_row][lane])
    | (u32(games[rng_row + 1][lane]) << 8)
    | (u32(games[rng_row + 2][lane]) << 16)
    | (u32(games[rng_row + 3][lane]) << 24)
}

spec fn world_in(games: Rows, lane: Lane) -> World {
  (weather, coin) = (games[weather_row][lane], games[coin_row][lane])
  World {
    dust: word_in(games, lane, 0),
    rng: rng_in(games, lane),
    clock: 256 * Int(games[clock_row + 1][lane]) + games[clock_row][lane],
    wind: weather & 3,
    calm: 64 * Int(coin & 1) + (weather >> 2),
    coin_square: (coin >> 1) & 63,
    has_coin: coin >> 7,
  }
}

spec fn board_in(games: Rows, lane: Lane, player: Player) -> Board {
  opaque

  claim result.me.is_valid()

  Board {
    me: sweeper_in(games, lane, player),
    first: sweeper_in(games, lane, rival(player, 0)),
    second: sweeper_in(games, lane, rival(player, 1)),
    third: sweeper_in(games, lane, rival(player, 2)),
    world: world_in(games, lane),
  }
}

proof fn holds_the_world(games: Rows, lane: Lane) {
  claim world_in(games, lane) == board.world_of(state_in(games, lane))
}

spec fn sweeper_at(word: u64) -> Sweeper {
  Sweeper {
    x: word & 7,
    y: (word >> 3) & 7,
    facing: (word >> 6) & 3,
    load: (word >> 8) & 15,
    score: (word >> 12) & 4095,
    stun: (word >> 24) & 7,
    cooldown: (word >> 27) & 15,
    held: (word >> 31) & 1,
  }
}

proof fn holds_a_sweeper(games: Rows, lane: Lane, player: Player) {
  claim sweeper_in(games, lane, player) == board.sweeper_of(state_in(games, lane), player)

  spec game = state_in(games, lane)
  spec word = game.words[2 + player / 2] >> (32 * (player % 2))
  prove board.sweeper_of(game, player) == sweeper_at(word)
  prove sweeper_in(games, lane, player) == sweeper_at(word) by { unfold state_in(games, lane) }
}

proof fn holds_a_board(games: Rows, lane: Lane) {
  claim board_in(games, lane, 0) == board.seen_by(state_in(games, lane), 0)

  holds_the_world(games, lane)
  prove every player: Player {
    sweeper_in(games, lane, player) == board.sweeper_of(state_in(games, lane), player)
  } by {
    holds_a_sweeper(games, lane, player)
  }
}

// A sweeper that has this place, and nothing else.
spec fn placed(place: u8) -> Sweeper { sweeper_from(place, 0, 0, 0) }

spec fn course_of(sweeper: Sweeper) -> Int {
  along = if sweeper.facing is 1 | 3 { sweeper.x } else { sweeper.y }
  4 * along + if sweeper.facing is 0 | 3 { 32 } else { 0 }
}

spec fn line_of(sweeper: Sweeper) -> Int {
  1 << ((if sweeper.facing is 1 | 3 { sweeper.y } else { sweeper.x }) & 7)
}

proof fn looking_ahead(place: u8) {
  spec turned = place >> 3
  spec is_sideways = place & sideways_bit != 0
  spec course = courses[pick(is_sideways, blend(7, place, turned), turned) & 63]
  claim course == course_of(placed(place)) by bits
  claim rooms[course & 63] == min(placed(place).room(), 3) by bits
  claim one_bit[pick(is_sideways, turned, place) & 63] == line_of(placed(place)) by bits
}

proof fn measuring_a_gap(place: u8, square: u8) {
  spec room = min(placed(place).room(), 3)
  claim min(gap_to(place, square), room)
    == min(placed(place).gap_to(placed(square).square()), room) by bits
}

proof fn striding(place: u8, steps: u8) {
  require steps <= min(placed(place).room(), 3)
  claim placed(place +% strides[blend(7, steps, place >> 3) & 63])
    == placed(place).moved(steps) by bits
}

proof fn running_timers(timers: u8, input: u8, is_dashing: Bool) {
  spec stun = (timers & stun_bits).saturating_sub(1)
  spec cooled = (timers & cooldown_bits).saturating_sub(cooldown_unit)
  spec after =
    stun | pick(is_dashing, plain.dash_cooldown * cooldown_unit, cooled) | (input & dash_bit)
  claim after & 7 == max(Int(timers & 7) - 1, 0) by bits
  claim (after >> 3) & 15
    == if is_dashing { plain.dash_cooldown } else { max(Int((timers >> 3) & 15) - 1, 0) } by bits
  claim after >> 7 == input >> 7 by bits
}

// Where a turn starts from, and how far the sweeper wants to go. A lane that sits out goes nowhere.
spec data Turn { board: Board, wanted: Int, is_dashing: Bool }

spec fn turn_in(games: Rows, lane: Lane, player: Player, code: u8, playing: u8) -> Turn {
  (before, input) = (board_in(games, lane, player), decoded(code))
  if playing == 0 { return Turn { board: before, wanted: 0, is_dashing: false } }
  Turn {
    board: before.pressing(input),
    wanted: before.me.wanted_steps(input),
    is_dashing: before.me.dashes(input),
  }
}

spec fn Turn.moved(self) -> Board { @board.moved(@wanted, @is_dashing) }

spec fn Moves.records(self, lane: Lane, turn: Turn) -> Bool {
  @steps[lane] == turn.board.steps(turn.wanted)
    and @course[lane] == course_of(turn.board.me)
    and @line[lane] == line_of(turn.board.me)
    and (@coins[lane] != 0) == turn.board.gets_coin(turn.wanted)
}

spec fn Turn.finished(self, player: Player) -> Board {
  @board.walked(@wanted, @is_dashing, plain.bins[player])
}

spec fn only_differ_in(a: Rows, b: Rows, lane: Lane, player: Player) -> Bool {
  every other: Lane {
    other == lane or board_in(a, other, player) == board_in(b, other, player)
  }
}

spec fn Moves.is_same_in(self, other: Moves, lane: Lane) -> Bool {
  @steps[lane] == other.steps[lane]
    and @course[lane] == other.course[lane]
    and @line[lane] == other.line[lane]
    and @coins[lane] == other.coins[lane]
}

// Where a sweeper that has just moved came from.
spec fn Moves.start(self, games: Rows, lane: Lane, player: Player) -> Sweeper {
  board_in(games, lane, player).me.moved(-Int(@steps[lane]))
}

spec fn Moves.lead_from(self, lane: Lane, start: Sweeper) -> Bool {
  start.is_valid()
    and @steps[lane] <= min(start.room(), 3)
    and @course[lane] == course_of(start)
    and @line[lane] == line_of(start)
}

// What some of those steps sweep up.
spec fn Moves.pan_after(self, games: Rows, lane: Lane, player: Player, steps: Int) -> Pan {
  board_in(games, lane, player).pan().swept_along(@start(games, lane, player), steps)
}

spec fn square_bit(square: Int, is_reached: Bool) -> u64 {
  if is_reached and 0 <= square < 64 { u64(1) << square } else { 0 }
}

// The same, if the pan had no limit.
spec fn overfilled(pan: Pan, start: Sweeper, steps: Int) -> Pan {
  opaque

  one = square_bit(start.ahead(1), steps >= 1)
  two = square_bit(start.ahead(2), steps >= 2)
  three = square_bit(start.ahead(3), steps >= 3)
  specks = Int(pan.dust & one != 0) + Int(pan.dust & two != 0) + Int(pan.dust & three != 0)
  Pan { dust: pan.dust & ~(one | two | three), load: pan.load + specks }
}

proof fn one_square_further(pan: Pan, start: Sweeper, steps: Int) {
  require start.is_valid(), 1 <= steps <= min(start.room(), 3)

  spec (before, square) = (overfilled(pan, start, steps - 1), start.ahead(steps))
  claim overfilled(pan, start, steps)
      == if has_bit(before.dust, square) {
        Pan { dust: before.dust ^ (u64(1) << square), load: before.load + 1 }
      } else {
        before
      } by {
    spec earlier = square_bit(start.ahead(1), steps >= 2) | square_bit(start.ahead(2), steps >= 3)
    clearing_another(pan.dust, start.ahead(1), steps >= 2, start.ahead(2), steps >= 3, square)
  }
}

proof fn clearing_another(dust: u64, a: Int, has_a: Bool, b: Int, has_b: Bool, square: Int) {
  require 0 <= square < 64,
    not has_a or (0 <= a < 64 and a != square),
    not has_b or (0 <= b < 64 and b != square)

  spec (earlier, bit) = (square_bit(a, has_a) | square_bit(b, has_b), u64(1) << square)
  claim has_bit(dust & ~earlier, square) == (dust & bit != 0) by bits
  claim dust & ~(earlier | bit)
    == if dust & bit != 0 { (dust & ~earlier) ^ bit } else { dust & ~earlier } by bits
}

// A path that fits in the pan is swept whole, and one that doesn't leaves its last square alone.
proof fn filling_the_pan(pan: Pan, start: Sweeper, steps: Int) {
  require start.is_valid(), 0 <= steps <= min(start.room(), 3), pan.load <= plain.pan_size
  decreases steps

  spec (swept, all) = (pan.swept_along(start, steps), overfilled(pan, start, steps))
  claim if all.load <= plain.pan_size {
    swept == all
  } else {
    steps > 0 and swept == pan.swept_along(start, steps - 1) and swept.load == plain.pan_size
  }

  if steps > 0 {
    filling_the_pan(pan, start, steps - 1)
    one_square_further(pan, start, steps)
    prove swept == pan.swept_along(start, steps - 1).swept(start.ahead(steps))
  }
}

// The squares of one row of the floor that a path lands on.
spec fn on_path(row_bits: u8, column_bits: u8, y: Int) -> u8 {
  require 0 <= y < plain.side

  if row_bits & (1 << y) != 0 { column_bits } else { 0 }
}

// The path's specks in the last row before `end` that it's in, out of every third from `first`.
spec fn specks_before(dust: u64, ys: u8, xs: u8, end: Int, first: Int) -> u8 {
  require 0 <= end <= plain.side, 0 <= first < 3

  if first + 6 < end and ys & (1 << (first + 6)) != 0 {
    u8.wrap(dust >> (8 * (first + 6))) & xs
  } else if first + 3 < end and ys & (1 << (first + 3)) != 0 {
    u8.wrap(dust >> (8 * (first + 3))) & xs
  } else if first < end and ys & (1 << first) != 0 {
    u8.wrap(dust >> (8 * first)) & xs
  } else {
    0
  }
}

spec fn left_in(dust: u64, row_bits: u8, column_bits: u8, y: Int) -> u64 {
  require 0 <= y < plain.side

  u64(u8.wrap(dust >> (8 * y)) & ~on_path(row_bits, column_bits, y)) << (8 * y)
}

// What `try_path` makes of a pan, a row of the floor at a time.
spec fn swept_by_rows(dust: u64, ys: u8, xs: u8) -> Pan {
  first = specks_before(dust, ys, xs, 8, 0)
  second = specks_before(dust, ys, xs, 8, 1)
  third = specks_before(dust, ys, xs, 8, 2)
  Pan {
    dust: left_in(dust, ys, xs, 0)
      | left_in(dust, ys, xs, 1)
      | left_in(dust, ys, xs, 2)
      | left_in(dust, ys, xs, 3)
      | left_in(dust, ys, xs, 4)
      | left_in(dust, ys, xs, 5)
      | left_in(dust, ys, xs, 6)
      | left_in(dust, ys, xs, 7),
    load: first.count_ones() + second.count_ones() + third.count_ones(),
  }
}

spec fn square_after(place: u8, steps: u8) -> u8 {
  (place +% strides[blend(7, steps, place >> 3) & 63]) & 63
}

spec fn step_bit(place: u8, step: u8, steps: u8) -> u64 {
  if step <= steps { u64(1) << square_after(place, step) } else { 0 }
}

// The same as `overfilled`, in numbers of a fixed size.
proof fn tracing_by_bits(dust: u64, place: u8, steps: u8) {
  spec (is_sideways, turned) = (place & sideways_bit != 0, place >> 3)
  spec course = courses[pick(is_sideways, blend(7, place, turned), turned) & 63]
  spec (line, path) = (one_bit[pick(is_sideways, turned, place) & 63], paths[(course | steps) & 63])
  spec swept = swept_by_rows(dust, pick(is_sideways, line, path), pick(is_sideways, path, line))
  spec (one, two, three) =
    (step_bit(place, 1, steps), step_bit(place, 2, steps), step_bit(place, 3, steps))

  require steps <= rooms[course & 63]

  claim swept.dust == dust & ~(one | two | three) by bits
  claim swept.load == Int(dust & one != 0) + Int(dust & two != 0) + Int(dust & three != 0) by bits
}

proof fn tracing_a_path(dust: u64, place: u8, steps: u8, course: u8, line: u8) {
  spec start = placed(place)

  require steps <= min(start.room(), 3), course == course_of(start), line == line_of(start)

  spec (is_sideways, path) = (place & sideways_bit != 0, paths[(course | steps) & 63])
  claim swept_by_rows(dust, pick(is_sideways, line, path), pick(is_sideways, path, line))
    == overfilled(Pan { dust, load: 0 }, start, steps)

  looking_ahead(place)
  tracing_by_bits(dust, place, steps)
  prove every step in 1..4 {
    step_bit(place, u8(step), steps) == square_bit(start.ahead(step), steps >= step)
  } by {
    if step <= steps { striding(place, u8(step)) }
  }
}

spec fn Moves.overfilled(self, games: Rows, lane: Lane, player: Player, steps: Int) -> Pan {
  overfilled(board_in(games, lane, player).pan(), @start(games, lane, player), steps)
}

// Whether the steps after these would sweep up nothing more.
spec fn Moves.can_stop_at(self, steps: Int, games: Rows, lane: Lane, player: Player) -> Bool {
  0 <= steps <= @steps[lane]
    and @pan_after(games, lane, player, steps) == @pan_after(games, lane, player, @steps[lane])
}

proof fn tracing_in_a_lane(games: Rows, moves: Moves, lane: Lane, player: Player, steps: u8) {
  spec start = moves.start(games, lane, player)

  require moves.lead_from(lane, start), steps <= moves.steps[lane]

  spec is_sideways = games[place_row(player)][lane] & sideways_bit != 0
  spec (line, path) = (moves.line[lane], paths[(moves.course[lane] | steps) & 63])
  spec dust = word_in(games, lane, 0)
  spec swept = swept_by_rows(dust, pick(is_sideways, line, path), pick(is_sideways, path, line))
  claim moves.overfilled(games, lane, player, steps)
    == Pan { dust: swept.dust, load: (games[pan_row(player)][lane] & load_bits) + swept.load }

  unfold board_in(games, lane, player)
  spec place = u8(64 * start.facing + 8 * start.y + start.x)
  prove placed(place).x == start.x
    and placed(place).y == start.y
    and placed(place).facing == start.facing
  prove is_sideways == (place & sideways_bit != 0)
  tracing_a_path(dust, place, steps, moves.course[lane], line)
  unfold overfilled(board_in(games, lane, player).pan(), start, steps)
}

proof fn trying_a_path(games: Rows, moves: Moves, lane: Lane, player: Player, steps: u8) {
  require moves.lead_from(lane, moves.start(games, lane, player))
  require moves.can_stop_at(steps, games, lane, player)

  spec all = moves.overfilled(games, lane, player, steps)
  claim if all.load <= plain.pan_size {
    moves.pan_after(games, lane, player, moves.steps[lane]) == all
  } else {
    steps > 0 and moves.can_stop_at(steps - 1, games, lane, player)
  }

  filling_the_pan(board_in(games, lane, player).pan(), moves.start(games, lane, player), steps)
}

proof fn a_full_pan_stays_so(games: Rows, moves: Moves, lane: Lane, player: Player) {
  claim if games[pan_row(player)][lane] & load_bits == plain.pan_size {
    moves.can_stop_at(0, games, lane, player)
  }
}

proof fn passing_on(before: Rows, after: Rows, lane: Lane, player: Player, code: u8, playing: u8) {
  require board_in(after, lane, player)
    == turn_in(before, lane, player, code, playing).finished(player)

  spec was = board_in(before, lane, player)
  claim board_in(after, lane, (player + 1) % player_count)
    == if playing == 0 { was.passed_on(player) } else { was.after_turn(player, decoded(code)) }

  board.standing_still(was, false, plain.bins[player])
}

proof fn agrees_with_plain(
  before: Rows,
  after: Rows,
  lane: Lane,
  inputs: plain.Inputs,
  plays: Bool,
) {
  spec was = board_in(before, lane, 0)

  require board_in(after, lane, 0) == if plays { was.stepped(inputs) } else { was }

  spec expected = if plays {
    plain.step(state_in(before, lane), inputs)
  } else {
    state_in(before, lane)
  }

  claim state_in(after, lane) == expected

  holds_a_board(before, lane)
  board.boards_decide(state_in(after, lane), expected, 0)
}
