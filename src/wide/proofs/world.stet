// The steps of the world's part of a frame, in one lane.
part of game

// The generator's state in one lane, from a quad of each of its rows.
spec fn roll_from(a: u32, b: u32, c: u32, d: u32, lane: Lane) -> u32 {
  opaque

  u32(byte_in(a, lane))
    | (u32(byte_in(b, lane)) << 8)
    | (u32(byte_in(c, lane)) << 16)
    | (u32(byte_in(d, lane)) << 24)
}

spec fn roll_in(words: [rows.Quads; 4], lane: Lane) -> u32 {
  roll_from(
    words[0][lane / 4],
    words[1][lane / 4],
    words[2][lane / 4],
    words[3][lane / 4],
    lane % 4,
  )
}

spec fn are_transposed(rolls: (u32, u32, u32, u32), a: u32, b: u32, c: u32, d: u32) -> Bool {
  rolls.0 == roll_from(a, b, c, d, 0)
    and rolls.1 == roll_from(a, b, c, d, 1)
    and rolls.2 == roll_from(a, b, c, d, 2)
    and rolls.3 == roll_from(a, b, c, d, 3)
}

// A calm that runs out is left at 63, until the gust replaces it.
spec fn has_ticked(before: Board, after: Board, playing: u8, drops: u8, gusts: u8) -> Bool {
  if playing == 0 { return after == before and drops == 0 and gusts == 0 }

  clock = (before.world.clock + 1) % 65_536
  calm = if before.world.calm == 0 { 63 } else { before.world.calm - 1 }
  after == Board { ..before, world: World { ..before.world, clock, calm } }
    and (drops != 0) == (clock % 2 == 0)
    and (gusts != 0) == (before.world.calm == 0)
}

// Whether they're the same, apart from one lane's first rows of dust.
spec fn only_dust_differs(a: Rows, b: Rows, lane: Lane, row_count: Int) -> Bool {
  every other: Lane, index: RowIndex {
    (other == lane and index < row_count) or a[index][other] == b[index][other]
  }
}

proof fn dropping_dust(before: Rows, after: Rows, lane: Lane, is_due: Bool) {
  spec roll = before[rng_row + 3][lane]
  spec speck = pick(is_due, one_bit[roll >> 2], 0)

  require only_dust_differs(after, before, lane, plain.side)
  require every y in 0..plain.side {
    after[y][lane] == before[y][lane] | pick(roll >> 5 == u8(y), speck, 0)
  }

  claim board_in(after, lane, 0) == board_in(before, lane, 0).dusted(is_due)

  spec dust = word_in(before, lane, 0) | if is_due { u64(1) << (roll >> 2) } else { 0 }
  prove rng_in(before, lane) >> 26 == roll >> 2
  prove every y in 0..plain.side { after[y][lane] == u8.wrap(dust >> (8 * y)) }
}

spec fn blown_row(games: Rows, lane: Lane, y: Int, is_due: Bool) -> u8 {
  require 0 <= y < plain.side

  if not is_due { return games[y][lane] }
  match games[weather_row][lane] & direction_bits {
    0 => if y + 1 < plain.side { games[y + 1][lane] } else { 0 }
    1 => games[y][lane] <<% 1
    2 => if y > 0 { games[y - 1][lane] } else { 0 }
    else => games[y][lane] >> 1
  }
}

proof fn blowing_dust(before: Rows, after: Rows, lane: Lane, is_due: Bool) {
  require every y in 0..plain.side { after[y][lane] == blown_row(before, lane, y, is_due) }

  spec world = world_in(before, lane)
  spec dust = if is_due { board.blown(world.dust, world.wind) } else { world.dust }
  claim word_in(after, lane, 0) == dust

  prove every y in 0..plain.side {
    blown_row(before, lane, y, is_due) == u8.wrap(dust >> (8 * y))
  }
}
