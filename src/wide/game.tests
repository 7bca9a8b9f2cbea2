import random { Rng }
import ../state { State }
import ./helpers { any_words, rows_of }

fn any_input(edit rng: Rng) -> Input {
  Input(walk: plain.Direction.all.get(rng.below(5)), dash: rng.chance(0.4))
}

// Any bits at all, but with the timers often run out and the counts often near their limits.
fn any_state(edit rng: Rng) -> State {
  var game = State { words: any_words(edit rng) }
  if rng.chance(0.3) { game.set(:world(:calm), u64(64 * rng.below(2))) }
  if rng.chance(0.1) { game.set(:world(:clock), u64(256 * rng.below(256) + 255)) }
  for player in 0..player_count {
    if rng.chance(0.8) { game.set(:sweeper(player, :stun), 0) }
    if rng.chance(0.8) { game.set(:sweeper(player, :cooldown), 0) }
    if rng.chance(0.3) {
      game.set(:sweeper(player, :score), u64(4095 - rng.below(24)))
    }
  }

  game
}

// Plays some frames both ways, with some players idle and some lanes sitting out.
fn expect_same_as_plain(take games: List<State>, frame_count: Size, edit rng: Rng) {
  var wide = rows_of(games.map(game => game.words))
  for _ in 0..frame_count {
    idle = rng.below(2 * player_count)
    var codes = [rows.zeros; player_count], playing = rows.zeros
    for lane in 0..lane_count {
      var inputs = [Input(); player_count]
      for player in 0..player_count {
        if player != idle { inputs[player] = any_input(edit rng) }
        codes[player][lane] = encode(inputs[player])
      }

      if rng.chance(0.9) {
        playing[lane] = 255
        games[lane] = plain.step(games[lane], inputs)
      }
    }

    step(edit wide, codes, playing)
    for lane in 0..lane_count { expect rows.words_in(wide, lane) == games[lane].words }
  }
}

// A bad layout can restore states that the game itself would never reach.
test "each lane plays as the plain game does, from any state" (seed: Int) {
  var rng = random.new(seed)
  expect_same_as_plain(List.filled_by(lane_count, _ => any_state(edit rng)), 4, edit rng)
}

test "each lane plays as the plain game does, from the start" {
  var rng = random.new(1)
  expect_same_as_plain(List.filled(lane_count, plain.start()), 1000, edit rng)
}
