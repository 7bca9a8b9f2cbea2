import ./state { Field, SweeperField }

const east = Input(walk: :east)
const west = Input(walk: :west)
const dash_east = Input(walk: :east, dash: true)

fn start_with(changes: [(Field, u64)]) -> State {
  var game = start()
  for (field, value) in changes { game.set(field, value) }
  game
}

// Plays a frame for each of the first player's inputs, while the others stand still.
fn after(from: State, inputs: [Input]) -> State {
  var game = from
  for input in inputs { game = step(game, [input, Input(), Input(), Input()]) }
  game
}

fn first_player(game: State, part: SweeperField) -> u64 { game.get(:sweeper(0, part)) }

test "walking sweeps up dust, which scores at the player's own bin" {
  away = after(start_with([(:world(:dust), 0b110)]), [east, east])
  expect square_of(away, 0) == 2 and first_player(away, :load) == 2
  expect away.get(:world(:dust)) & 0b110 == 0

  home = after(away, [west, west])
  expect first_player(home, :score) == 2 and first_player(home, :load) == 0
}

test "a full pan leaves the dust, and a score stops at its limit" {
  full = start_with([(:world(:dust), 0b10), (:sweeper(0, :load), 15), (:sweeper(0, :score), 4090)])
  expect after(full, [east]).get(:world(:dust)) == 0b10
  expect first_player(after(full, [east, west]), :score) == 4095
}

test "walls and rivals stop a walk" {
  expect square_of(after(start(), [west, Input(walk: :north)]), 0) == 0

  blocked = after(start(), [east; 9])
  expect square_of(blocked, 0) == 6 and blocked.get(:sweeper(1, :stun)) == 0
}

test "a dash goes three squares, and needs a new press after its cooldown" {
  hold = Input(dash: true)
  dashed = after(start(), [dash_east])
  expect square_of(dashed, 0) == 3
  expect square_of(after(dashed, [hold; 20]), 0) == 3
  expect square_of(after(after(dashed, [Input(); 11]), [hold]), 0) == 3
  expect square_of(after(after(dashed, [Input(); 12]), [hold]), 0) == 6
}

test "a dash into a rival empties its pan, and costs it six turns" {
  var game = after(start_with([(:sweeper(1, :x), 2), (:sweeper(1, :load), 9)]), [dash_east])
  expect square_of(game, 0) == 1 and game.get(:sweeper(1, :load)) == 0

  // The rival lost its first turn in the frame of the dash.
  for _ in 0..5 { game = step(game, [Input(), east, Input(), Input()]) }
  expect square_of(game, 1) == 2
  expect square_of(step(game, [Input(), east, Input(), Input()]), 1) == 3
}

test "a coin is worth five points, once" {
  coin = start_with([(:world(:has_coin), 1), (:world(:coin_square), 2)])
  expect first_player(after(coin, [east, east, east, west]), :score) == 5
}

test "a gust blows the dust and drops a coin" {
  game = after(start_with([(:world(:dust), 0x81), (:world(:calm), 0), (:world(:wind), 1)]), [west])
  expect game.get(:world(:dust)) == 0x02
  expect game.get(:world(:has_coin)) == 1 and game.get(:world(:calm)) >= 32
}

test "blown dust never wraps around an edge" {
  square = each(0..64)
  wind = each(Direction.all)
  (x, y) = (square % 8 + wind.dx, square / 8 + wind.dy)
  expected: u64 = if 0 <= x < 8 and 0 <= y < 8 { 1 << (8 * y + x) } else { 0 }
  expect blown(1 << square, wind) == expected
}

test "two sweepers never share a square" (frames: List<Inputs>) {
  var game = start()
  for inputs in frames {
    for _ in 0..3 { game = step(game, inputs) }
    expect Set.of(List.filled_by(4, player => square_of(game, player))).size == 4
  }
}

// A bad layout can restore states that the game itself would never reach.
test "any state at all can be played on" (game: State, inputs: Inputs) {
  expect step(game, inputs).get(:world(:clock)) == (game.get(:world(:clock)) + 1) % 65536
}
