test "each lane has the plain bots' match" (seed: Int, first: u32, size: u8, max_delay: Lag) {
  numbers: [Int; lane_count] = array.filled_by(lane => Int(first) + 3 * lane)
  expected = numbers.map(number => plain.make_match(seed, number, size, max_delay))
  var bots = Bots(seed, numbers, Leap(size), max_delay), frames = Frames {}
  for at in 0..size {
    bots.next(edit frames)
    for lane in 0..lane_count {
      for player in 0..player_count {
        expect frames.inputs[player][lane] == game.encode(expected[lane][at].inputs[player])
        expect frames.delays[player][lane] == expected[lane][at].delays[player]
        expect frames.delays[player][lane] <= bots.longest_delay(lane)
      }
    }
  }

  // A lane that's in doubt is checked again, so only this would notice leaps that always missed.
  expect every lane in 0..lane_count { bots.is_sure_of(lane) or bots.doubts[lane] != 0 }
}

test "no lane is trusted if the leaps don't land where the players end" {
  var bots = Bots(1, array.filled_by(lane => lane), Leap(each(8, 10)), 8), frames = Frames {}
  for _ in 0..9 { bots.next(edit frames) }
  expect every lane in 0..lane_count { not bots.is_sure_of(lane) }
}

// A generator gives 0 when its second word is 0, and the library throws that away.
test "a draw that the library would throw away puts its lane in doubt" {
  var bots = Bots(1, array.filled_by(lane => lane), Leap(9), 8), frames = Frames {}
  edit bot = bots.players[2]
  lane = bot.jitter.find_last(255) else panic("no link is jittery")
  seat = Int(bot.seats[lane])
  rng = random.Rng.from_stand_in((1, 2, 3, 4)) else panic("no generator")
  bot.dice[seat / group_size].set(seat % group_size, rng)

  bots.next(edit frames)
  expect rows.set_lanes(bots.doubts) == 1 << lane
}
