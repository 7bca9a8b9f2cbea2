// How a bot's rows follow each lane's script, and what its arithmetic comes to.
part of bots

// The seats whose links draw come before the others.
spec fn draw_first(choices: [u32; lane_count]) -> Bool {
  every seat: Seat {
    choices[seat] <= 256 and (choices[seat] == 0 or choices[seat - seat % group_size] != 0)
  }
}

spec fn Bot.has_link(self, lane: Lane, link: Link) -> Bool {
  @seats[lane] < lane_count
    and @choices[@seat_of(lane)] == choices_of(link)
    and @lag[lane] == lag_of(link)
    and @jitter[lane] == if link is :jittery(_) { 255 } else { 0 }
}

// Whether one lane is about to make this frame of its script.
spec fn Bot.is_at(self, lane: Lane, part: script.Script, frame: Int, doubt: u8) -> Bool {
  @has_link(lane, part.link)
    and @seed_in(lane) == part.seed_at(frame)
    and @walk[lane] < 8
    and decoded(@walk[lane]).walk == part.input_at(frame - 1).walk
    and (doubt != 0 or part.is_regular(frame))
}

spec fn Bot.plays(
  self,
  casts: [Cast; lane_count],
  player: Player,
  frame: Int,
  doubts: Row,
) -> Bool {
  opaque

  draw_first(@choices) and every lane: Lane {
    @is_at(lane, casts[lane].script(player), frame, doubts[lane])
  }
}

pub spec fn has_frame(
  inputs: Row,
  delays: Row,
  casts: [Cast; lane_count],
  player: Player,
  frame: Int,
) -> Bool {
  every lane: Lane {
    part = casts[lane].script(player)
    decoded(inputs[lane]) == part.input_at(frame) and delays[lane] == part.delay_at(frame)
  }
}

spec fn only_differ_for(player: Player, a: Cast, b: Cast) -> Bool {
  a.local_player == b.local_player
    and a.max_delay == b.max_delay
    and every other: Player { other == player or a.origins[other] == b.origins[other] }
}

spec fn seed_after(seed: Seed, choices: u32) -> Seed {
  if choices == 0 { stepped(seed) } else { stepped(stepped(seed)) }
}

spec fn high_product(number: u64, choices: u32) -> u64 {
  opaque

  claim choices != 0 or result == 0
  claim choices > 256 or result >> 32 < 256

  prove number * choices <= number * (1 << 32)
    and (choices > 256 or number * choices <= number * 256)

  u64(number * choices / (1 << 32))
}

spec fn scaled_draw(seed: Seed, choices: u32) -> u64 {
  high_product(peeked(stepped(seed)), choices)
}

spec fn eighths_of(fifths: Int) -> u32 {
  if fifths == 0 {
    0
  } else if fifths == 1 {
    1
  } else if fifths == 2 {
    3
  } else if fifths == 3 {
    4
  } else {
    6
  }
}

// A roll's low five bits, and above them the walk that it picks.
spec fn short_roll_of(roll: u64) -> u8 {
  opaque

  u8((roll & 31) + 32 * eighths_of((roll >> 5) % 5))
}

spec fn is_digest(word: u32, roll: u64, product: u64, choices: u32) -> Bool {
  u8.wrap(word) == short_roll_of(roll)
    and u8.wrap(word >> 8) == u8.wrap(product >> 32)
    and (u8.wrap(word >> 16) != 0) == (u32.wrap(product) == 0 and choices != 0)
}

// Whether one lane has gone on by a frame, in terms of its rows alone.
spec fn Bot.leads_to(self, next: Bot, lane: Lane, input: u8, delay: u8, doubt: u8) -> Bool {
  (seed, choices) = (@seed_in(lane), @choices[@seat_of(lane)])
  (roll, product) = (short_roll_of(peeked(seed)), scaled_draw(seed, choices))
  next.seed_in(lane) == seed_after(seed, choices)
    and next.walk[lane] == walk_after(roll, @walk[lane])
    and input == input_for(roll, next.walk[lane])
    and delay == delay_for(u8.wrap(product >> 32), @lag[lane], @jitter[lane])
    and (doubt != 0 or u32.wrap(product) != 0 or choices == 0)
}

proof fn folding(low: u32, high: u32) {
  spec sum = (low & 0xffe0) + (low >> 16) + (high & 0xffff) + (high >> 16)
  claim (3 * sum) % 5 == ((4_294_967_296 * Int(high) + low) / 32) % 5
}

proof fn taking_fifths(sum: u32) {
  require sum < 1 << 18
  claim (sum *% three_fifths) >> 29 == eighths_of((3 * sum) % 5)

  spec (whole, left) = (sum / 5, sum % 5)
  prove sum *% three_fifths == 2 * whole + (left * three_fifths) % (1 << 32) by { cases left }
  prove (3 * sum) % 5 == (3 * left) % 5
  cases left
}

proof fn pressing(roll: u64, walk: u8, previous: Input) {
  require walk < 8, decoded(walk).walk == previous.walk

  spec next = walk_after(short_roll_of(roll), walk)
  spec expected = plain.next_input(roll, previous)
  claim next < 8 and decoded(next).walk == expected.walk
  claim decoded(input_for(short_roll_of(roll), next)) == expected

  spec (short, fifths) = (short_roll_of(roll), (roll >> 5) % 5)
  prove short & 31 == roll & 31 and short >> 5 == eighths_of(fifths)
}

proof fn delaying(link: Link, number: u64) {
  spec product = high_product(number, u32(choices_of(link)))
  spec jitter = if link is :jittery(_) { u8(255) } else { 0 }
  claim delay_for(u8.wrap(product >> 32), u8(lag_of(link)), jitter)
    == script.delay_from(link, number)
  claim if u32.wrap(product) != 0 { script.is_kept(link, number) }
}

proof fn playing_on(
  before: Bot,
  after: Bot,
  casts: [Cast; lane_count],
  player: Player,
  frame: Size,
  old_doubts: Row,
  doubts: Row,
  inputs: Row,
  delays: Row,
) {
  require before.plays(casts, player, frame, old_doubts),
    after == Bot { ..before, dice: after.dice, walk: after.walk }
  require every lane: Lane {
    before.leads_to(after, lane, inputs[lane], delays[lane], doubts[lane])
      and (doubts[lane] != 0 or old_doubts[lane] == 0)
  }

  claim after.plays(casts, player, frame + 1, doubts)
    and has_frame(inputs, delays, casts, player, frame)

  unfold before.plays(casts, player, frame, old_doubts)
  prove every lane: Lane {
    part = casts[lane].script(player)
    after.is_at(lane, part, frame + 1, doubts[lane])
      and decoded(inputs[lane]) == part.input_at(frame)
      and delays[lane] == part.delay_at(frame)
  } by {
    spec part = casts[lane].script(player)
    pressing(peeked(part.seed_at(frame)), before.walk[lane], part.input_at(frame - 1))
    delaying(part.link, part.draw_at(frame))
  }
}
