// Dust Up, a game for four sweepers on a floor of 8 by 8 squares. README.md has its rules.
//
// A frame depends only on the state before it and the four inputs, which is what rollback needs.
import ./board { Board, World, seen_by, sweeper_of, world_of }
import ./state { Player, State, player_count }

pub const side = 8

pub const pan_size = 15
pub const max_score = 4095
pub const coin_points = 5
pub const dash_length = 3
pub const dash_cooldown = 12
pub const stun_frames = 6
pub const min_calm = 32

const west_column: u64 = 0x0101_0101_0101_0101
const east_column: u64 = 0x8080_8080_8080_8080

// The square at column x and row y is 8 * y + x. Row 0 is the northernmost.
pub type Square = Int where 0 <= it < side * side

pub table Direction | dx: Int | dy: Int {
  north             | 0       | -1
  east              | 1       | 0
  south             | 0       | 1
  west              | -1      | 0
}

// What one player is pressing. As a table it takes one byte, where a record would take three.
pub table Input | walk: Direction? | dash: Bool {
  stand         | none             | false
  walk_north    | :north           | false
  walk_east     | :east            | false
  walk_south    | :south           | false
  walk_west     | :west            | false
  dash_ahead    | none             | true
  dash_north    | :north           | true
  dash_east     | :east            | true
  dash_south    | :south           | true
  dash_west     | :west            | true
}

// The default is to press nothing.
pub inline fn Input.new(walk: Direction? = none, dash: Bool = false) -> Input {
  claim result.walk == walk and result.dash == dash

  way = if walk is some(direction) { 1 + Int(direction) } else { 0 }
  Input.all[if dash { 5 + way } else { way }]
}

pub type Inputs = [Input; player_count]

// The corner where each player starts, and empties the pan.
pub const bins: [Square; player_count] = [0, 7, 56, 63]

pub fn start() -> State {
  claim never panics
  claim terminates

  var game = State { words: [0; state.word_count] }
  game.set(:world(:dust), 0x2a55_aa55_aa55_aa54)
  game.set(:world(:rng), 1)
  game.set(:world(:calm), min_calm)
  for player, bin in bins { place(edit game, player, bin) }
  game
}

// Returns the state one frame later.
pub fn step(before: State, inputs: Inputs) -> State {
  claim never panics
  claim terminates
  claim seen_by(result, 0) == seen_by(before, 0).stepped(inputs)

  var game = before
  play(edit game, 0, inputs[0])
  play(edit game, 1, inputs[1])
  play(edit game, 2, inputs[2])
  play(edit game, 3, inputs[3])
  advance_world(edit game)
  game
}

pub inline fn square_of(game: State, player: Player) -> Square {
  claim result == sweeper_of(game, player).square()

  Int(side * game.get(:sweeper(player, :y)) + game.get(:sweeper(player, :x)))
}

inline fn place(edit game: State, player: Player, square: Square) {
  game.set(:sweeper(player, :x), u64(square % side))
  game.set(:sweeper(player, :y), u64(square / side))
}

// This is inlined for each player, so that the shifts and masks of its fields are constants.
inline fn play(edit game: State, player: Player, input: Input) {
  spec before = seen_by(old game, player)
  claim seen_by(game, player) == before.played(input, bins[player])
  claim seen_by(game, (player + 1) % player_count) == before.after_turn(player, input)

  proof board.standing_still(before.pressing(input), false, bins[player])
  proof board.standing_still(before.pressing(input), true, bins[player])
  is_new_press = input.dash and game.get(:sweeper(player, :held)) == 0
  game.set(:sweeper(player, :held), u64(Int(input.dash)))
  is_cooling = count_down(edit game, :sweeper(player, :cooldown))
  if count_down(edit game, :sweeper(player, :stun)) { return }

  if input.walk is some(direction) { game.set(:sweeper(player, :facing), u64(Int(direction))) }
  if is_new_press and not is_cooling {
    game.set(:sweeper(player, :cooldown), dash_cooldown)
    for done in 0..dash_length {
      invariant seen_by(game, player) == before.pressing(input).walked(done, true, bins[player])

      proof board.one_more_step(before.pressing(input), done, true, bins[player])
      advance(edit game, player, is_dashing: true)
    }
  } else if input.walk is not none {
    prove seen_by(game, player) == before.pressing(input)
    advance(edit game, player, is_dashing: false)
  }
}

// Takes a frame off a timer, and returns whether it was running.
inline fn count_down(edit game: State, timer: state.Field) -> Bool {
  left = game.get(timer)
  if left > 0 { game.set(timer, left - 1) }
  left > 0
}

// Moves a sweeper one square the way that it's facing, unless a wall or a rival is there.
inline fn advance(edit game: State, player: Player, is_dashing: Bool) {
  spec before = seen_by(old game, player)
  claim seen_by(game, player) == before.walked(1, is_dashing, bins[player])

  proof board.one_step(before, is_dashing, bins[player])
  facing = Direction.all[Int(game.get(:sweeper(player, :facing)))]
  x = Int(game.get(:sweeper(player, :x))) + facing.dx
  y = Int(game.get(:sweeper(player, :y))) + facing.dy
  prove x == before.me.moved(1).x and y == before.me.moved(1).y
  prove (0 <= x < side and 0 <= y < side) == (before.me.room() > 0)
  if not (0 <= x < side and 0 <= y < side) { return }

  square = side * y + x
  prove square == before.me.ahead(1) and square != before.me.square()
  for rival in 0..player_count {
    invariant every earlier in 0..rival { sweeper_of(game, earlier).square() != square }

    if square_of(game, rival) == square {
      if is_dashing { knock_over(edit game, rival) }
      return
    }
  }

  place(edit game, player, square)
  prove seen_by(game, player) == Board { ..before, me: before.me.moved(1) }
  sweep(edit game, player, square)
}

inline fn knock_over(edit game: State, player: Player) {
  claim world_of(game) == world_of(old game)
  claim every other: Player {
    sweeper_of(game, other) == sweeper_of(old game, other).knocked_over(other == player)
  }

  game.set(:sweeper(player, :stun), stun_frames)
  game.set(:sweeper(player, :load), 0)
}

inline fn sweep(edit game: State, player: Player, square: Square) {
  spec before = seen_by(old game, player)
  spec pan = before.pan().swept(square)
  spec gets_coin = before.world.has_coin == 1 and before.world.coin_square == square
  spec world = World {
    ..before.world,
    dust: pan.dust,
    has_coin: if gets_coin { 0 } else { before.world.has_coin },
  }

  claim seen_by(game, player)
    == Board { ..before, world }.scored(pan.load, gets_coin, square == bins[player])

  dust = game.get(:world(:dust))
  load = game.get(:sweeper(player, :load))
  swept = if load < pan_size { (dust >> square) & 1 } else { 0 }
  prove pan == board.Pan { dust: dust ^ (swept << square), load: load + swept }

  game.set(:world(:dust), dust ^ (swept << square))
  game.set(:sweeper(player, :load), load + swept)

  if game.get(:world(:has_coin)) == 1 and game.get(:world(:coin_square)) == u64(square) {
    game.set(:world(:has_coin), 0)
    award(edit game, player, coin_points)
  }

  if square == bins[player] {
    award(edit game, player, load + swept)
    game.set(:sweeper(player, :load), 0)
  }
}

inline fn award(edit game: State, player: Player, points: u64) {
  game.set(:sweeper(player, :score), min(game.get(:sweeper(player, :score)) + points, max_score))
}

// A linear congruential generator, whose high bits are the random ones.
pub inline fn next_roll(roll: u32) -> u32 { roll *% 1_664_525 +% 1_013_904_223 }

inline fn advance_world(edit game: State) {
  claim world_of(game) == world_of(old game).advanced()
  claim every player: Player { sweeper_of(game, player) == sweeper_of(old game, player) }

  roll = u64(next_roll(u32(game.get(:world(:rng)))))
  clock = u16(game.get(:world(:clock))) +% 1
  game.set(:world(:rng), roll)
  game.set(:world(:clock), clock)
  if clock % 2 == 0 {
    game.set(:world(:dust), game.get(:world(:dust)) | (1 << (roll >> 26)))
  }

  if count_down(edit game, :world(:calm)) { return }

  wind = Direction.all[Int(game.get(:world(:wind)))]
  game.set(:world(:dust), blown(game.get(:world(:dust)), wind))
  game.set(:world(:wind), (roll >> 24) & 3)
  game.set(:world(:calm), min_calm + ((roll >> 18) & 63))
  if game.get(:world(:has_coin)) == 0 {
    game.set(:world(:coin_square), (roll >> 12) & 63)
    game.set(:world(:has_coin), 1)
  }
}

// Moves all the dust one square. What goes over the edge is lost.
fn blown(dust: u64, wind: Direction) -> u64 {
  claim result == board.blown(dust, Int(wind))

  match wind {
    :north => dust >> side
    :east => (dust & ~east_column) << 1
    :south => dust <<% side
    :west => (dust & ~west_column) >> 1
  }
}
