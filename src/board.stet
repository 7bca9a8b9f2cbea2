// The game's state as plain numbers, and a sweeper's whole turn worked out at once. None of this is
// compiled. game.stet and wide/game.stet are both proved to follow it, and so to agree.
import ./game { Input }
import ./state { Player, State }

pub spec data Sweeper {
  x: Int,
  y: Int,
  facing: Int,
  load: Int,
  score: Int,
  stun: Int,
  cooldown: Int,
  held: Int,
}

pub spec data World {
  dust: u64,
  rng: u32,
  clock: Int,
  wind: Int,
  calm: Int,
  coin_square: Int,
  has_coin: Int,
}

// The state as one player sees it, with the rivals in order.
pub spec data Board { me: Sweeper, first: Sweeper, second: Sweeper, third: Sweeper, world: World }

pub spec fn sweeper_of(game: State, player: Player) -> Sweeper {
  Sweeper {
    x: game.value(:sweeper(player, :x)),
    y: game.value(:sweeper(player, :y)),
    facing: game.value(:sweeper(player, :facing)),
    load: game.value(:sweeper(player, :load)),
    score: game.value(:sweeper(player, :score)),
    stun: game.value(:sweeper(player, :stun)),
    cooldown: game.value(:sweeper(player, :cooldown)),
    held: game.value(:sweeper(player, :held)),
  }
}

pub spec fn world_of(game: State) -> World {
  World {
    dust: game.value(:world(:dust)),
    rng: u32(game.value(:world(:rng))),
    clock: game.value(:world(:clock)),
    wind: game.value(:world(:wind)),
    calm: game.value(:world(:calm)),
    coin_square: game.value(:world(:coin_square)),
    has_coin: game.value(:world(:has_coin)),
  }
}

pub spec fn seen_by(game: State, player: Player) -> Board {
  Board {
    me: sweeper_of(game, player),
    first: sweeper_of(game, if player == 0 { 1 } else { 0 }),
    second: sweeper_of(game, if player <= 1 { 2 } else { 1 }),
    third: sweeper_of(game, if player <= 2 { 3 } else { 2 }),
    world: world_of(game),
  }
}

pub spec fn Sweeper.square(self) -> Int { 8 * @y + @x }

// How many steps there are to the wall that it faces.
pub spec fn Sweeper.room(self) -> Int {
  if @facing == 0 { @y } else if @facing == 1 { 7 - @x } else if @facing == 2 { 7 - @y } else { @x }
}

pub spec fn Sweeper.moved(self, steps: Int) -> Sweeper {
  Sweeper {
    ..self,
    x: if @facing == 1 { @x + steps } else if @facing == 3 { @x - steps } else { @x },
    y: if @facing == 2 { @y + steps } else if @facing == 0 { @y - steps } else { @y },
  }
}

pub spec fn Sweeper.ahead(self, steps: Int) -> Int { @moved(steps).square() }

// How many squares lie between it and one that it faces, or 3 if a dash couldn't get there.
pub spec fn Sweeper.gap_to(self, square: Int) -> Int {
  if @room() >= 1 and @ahead(1) == square {
    0
  } else if @room() >= 2 and @ahead(2) == square {
    1
  } else if @room() >= 3 and @ahead(3) == square {
    2
  } else {
    3
  }
}

pub spec fn Sweeper.knocked_over(self, is_hit: Bool) -> Sweeper {
  if is_hit { Sweeper { ..self, stun: game.stun_frames, load: 0 } } else { self }
}

pub spec fn Sweeper.dashes(self, input: Input) -> Bool {
  input.dash and @held == 0 and @cooldown == 0 and @stun == 0
}

pub spec fn Sweeper.wanted_steps(self, input: Input) -> Int {
  if @dashes(input) { 3 } else if @stun == 0 and input.walk is not none { 1 } else { 0 }
}

// Runs its timers and turns it, which comes before it moves.
pub spec fn Sweeper.pressing(self, input: Input) -> Sweeper {
  Sweeper {
    ..self,
    facing: if @stun == 0 and input.walk is some(direction) { Int(direction) } else { @facing },
    stun: max(@stun - 1, 0),
    cooldown: if @dashes(input) { game.dash_cooldown } else { max(@cooldown - 1, 0) },
    held: Int(input.dash),
  }
}

// How many of the steps that it wants it can take.
pub spec fn Board.steps(self, wanted: Int) -> Int {
  gaps =
    min(min(@me.gap_to(@first.square()), @me.gap_to(@second.square())), @me.gap_to(@third.square()))
  min(min(wanted, @me.room()), gaps)
}

pub spec fn Board.gets_coin(self, wanted: Int) -> Bool {
  @world.has_coin == 1 and @me.gap_to(@world.coin_square) < @steps(wanted)
}

// Moves the sweeper, knocks over the first rival that a dash runs into, and lifts the coin.
pub spec fn Board.moved(self, wanted: Int, is_dashing: Bool) -> Board {
  steps = @steps(wanted)
  hits = is_dashing and steps < min(wanted, @me.room())
  meets_first = @me.gap_to(@first.square()) == steps
  meets_second = @me.gap_to(@second.square()) == steps
  Board {
    me: @me.moved(steps),
    first: @first.knocked_over(hits and meets_first),
    second: @second.knocked_over(hits and not meets_first and meets_second),
    third: @third.knocked_over(hits and not meets_first and not meets_second),
    world: World { ..@world, has_coin: if @gets_coin(wanted) { 0 } else { @world.has_coin } },
  }
}

pub spec data Pan { dust: u64, load: Int }

pub spec fn Pan.swept(self, square: Int) -> Pan {
  opaque

  claim @load <= result.load <= max(@load, game.pan_size)

  if @load < game.pan_size and has_bit(@dust, square) {
    Pan { dust: @dust ^ (u64(1) << square), load: @load + 1 }
  } else {
    self
  }
}

// Sweeps the squares that a sweeper's next steps land on.
pub spec fn Pan.swept_along(self, sweeper: Sweeper, steps: Int) -> Pan {
  one = if steps >= 1 { @swept(sweeper.ahead(1)) } else { self }
  two = if steps >= 2 { one.swept(sweeper.ahead(2)) } else { one }
  if steps >= 3 { two.swept(sweeper.ahead(3)) } else { two }
}

pub spec fn Board.pan(self) -> Pan { Pan { dust: @world.dust, load: @me.load } }

pub spec fn Board.with_dust(self, dust: u64) -> Board {
  Board { ..self, world: World { ..@world, dust } }
}

pub spec fn Board.scored(self, load: Int, gets_coin: Bool, is_home: Bool) -> Board {
  points = (if gets_coin { game.coin_points } else { 0 }) + if is_home { load } else { 0 }
  me = Sweeper {
    ..@me,
    load: if is_home { 0 } else { load },
    score: min(@me.score + points, game.max_score),
  }

  Board { ..self, me }
}

// Takes as many of the steps as it can, with all that follows from them.
pub spec fn Board.walked(self, wanted: Int, is_dashing: Bool, bin: Int) -> Board {
  opaque

  steps = @steps(wanted)
  pan = @pan().swept_along(@me, steps)
  is_home = steps > 0 and @me.ahead(steps) == bin
  @moved(wanted, is_dashing).with_dust(pan.dust).scored(pan.load, @gets_coin(wanted), is_home)
}

pub spec fn Board.pressing(self, input: Input) -> Board {
  Board { ..self, me: @me.pressing(input) }
}

pub spec fn Board.played(self, input: Input, bin: Int) -> Board {
  @pressing(input).walked(@me.wanted_steps(input), @me.dashes(input), bin)
}

pub spec fn World.dusted(self) -> World { World { ..self, dust: @dust | (u64(1) << (@rng >> 26)) } }

pub spec fn World.gusted(self) -> World {
  World {
    ..self,
    dust: blown(@dust, @wind),
    wind: (@rng >> 24) & 3,
    calm: game.min_calm + ((@rng >> 18) & 63),
    coin_square: if @has_coin == 0 { (@rng >> 12) & 63 } else { @coin_square },
    has_coin: 1,
  }
}

pub spec fn Board.rolled(self, is_due: Bool) -> Board {
  if is_due {
    Board { ..self, world: World { ..@world, rng: game.next_roll(@world.rng) } }
  } else {
    self
  }
}

pub spec fn Board.dusted(self, is_due: Bool) -> Board {
  if is_due { Board { ..self, world: @world.dusted() } } else { self }
}

pub spec fn Board.gusted(self, is_due: Bool) -> Board {
  if is_due { Board { ..self, world: @world.gusted() } } else { self }
}

pub spec fn blown(dust: u64, wind: Int) -> u64 {
  if wind == 0 {
    dust >> 8
  } else if wind == 1 {
    (dust & 0x7f7f_7f7f_7f7f_7f7f) <<% 1
  } else if wind == 2 {
    dust <<% 8
  } else {
    (dust & 0xfefe_fefe_fefe_fefe) >> 1
  }
}

pub spec fn World.advanced(self) -> World {
  opaque

  ticked = World {
    ..self,
    rng: game.next_roll(@rng),
    clock: (@clock + 1) % 65_536,
    calm: max(@calm - 1, 0),
  }

  dusted = if ticked.clock % 2 == 0 { ticked.dusted() } else { ticked }
  if @calm == 0 { dusted.gusted() } else { dusted }
}

// The same state as the next player sees it.
pub spec fn Board.passed_on(self, from: Player) -> Board {
  match from {
    0 => Board { ..self, me: @first, first: @me }
    1 => Board { ..self, me: @second, second: @me }
    2 => Board { ..self, me: @third, third: @me }
    else => Board { me: @first, first: @second, second: @third, third: @me, world: @world }
  }
}

pub spec fn Board.after_turn(self, player: Player, input: Input) -> Board {
  opaque

  @played(input, game.bins[player]).passed_on(player)
}

// A whole frame, as the first player sees it.
pub spec fn Board.stepped(self, inputs: game.Inputs) -> Board {
  opaque

  moved = @after_turn(0, inputs[0])
    .after_turn(1, inputs[1])
    .after_turn(2, inputs[2])
    .after_turn(3, inputs[3])
  Board { ..moved, world: moved.world.advanced() }
}

pub spec fn Sweeper.is_valid(self) -> Bool {
  0 <= @x < 8
    and 0 <= @y < 8
    and 0 <= @facing < 4
    and 0 <= @load <= game.pan_size
    and 0 <= @score <= game.max_score
}

pub spec fn is_corner(square: Int) -> Bool { square is 0 | 7 | 56 | 63 }

// Taking the steps one at a time comes to the same as taking them all at once.
pub proof fn one_more_step(board: Board, done: Int, is_dashing: Bool, bin: Int) {
  require board.me.is_valid(), 0 <= done < 3, is_corner(bin)
  claim board.walked(done, is_dashing, bin).walked(1, is_dashing, bin)
      == board.walked(done + 1, is_dashing, bin) by {
    unfold board.walked(done + 1, is_dashing, bin)
  }
}

pub proof fn standing_still(board: Board, is_dashing: Bool, bin: Int) {
  require board.me.is_valid()
  claim board.walked(0, is_dashing, bin) == board
}

// A single step meets a wall, meets a rival, or lands on a free square.
pub proof fn one_step(board: Board, is_dashing: Bool, bin: Int) {
  require board.me.is_valid()

  spec square = board.me.ahead(1)
  spec pan = board.pan().swept(square)
  spec gets_coin = board.world.has_coin == 1 and board.world.coin_square == square
  spec world = World {
    ..board.world,
    dust: pan.dust,
    has_coin: if gets_coin { 0 } else { board.world.has_coin },
  }

  claim board.walked(1, is_dashing, bin)
    == if board.me.room() == 0 {
      board
    } else if board.first.square() == square {
      Board { ..board, first: board.first.knocked_over(is_dashing) }
    } else if board.second.square() == square {
      Board { ..board, second: board.second.knocked_over(is_dashing) }
    } else if board.third.square() == square {
      Board { ..board, third: board.third.knocked_over(is_dashing) }
    } else {
      Board { ..board, me: board.me.moved(1), world }.scored(pan.load, gets_coin, square == bin)
    }
}

// A board leaves out nothing of a state.
pub proof fn boards_decide(a: State, b: State, player: Player) {
  require seen_by(a, player) == seen_by(b, player)
  claim a == b

  state.fields_decide(a, b)
}
