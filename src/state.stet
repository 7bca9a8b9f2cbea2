// The whole state of the game, as 256 bits.
//
//   word 0   the dust on the floor
//   word 1   the rest of the world
//   word 2   sweepers 1 and 2, with 32 bits each
//   word 3   sweepers 3 and 4
//
// Every bit belongs to exactly one field, so there's nowhere for the game to hide any other state.
part proofs/state

import ./array

pub const word_count = 4
pub const bit_count = 64 * word_count
pub const player_count = 4

pub type Words = [u64; word_count]
pub type Player = Int where 0 <= it < player_count
pub type Bit = Int where 0 <= it < bit_count
pub type Width = Int where 1 <= it <= 64

pub data State { words: Words }

pub table WorldField | start: Bit | width: Width | meaning: Str {
  dust               | 0          | 64           | "a bit for each dusty square"
  rng                | 64         | 32           | "the random number generator"
  clock              | 96         | 16           | "frames played so far"
  wind               | 112        | 2            | "which way the next gust blows"
  calm               | 114        | 7            | "frames until the next gust"
  coin_square        | 121        | 6            | "where the last coin landed"
  has_coin           | 127        | 1            | "whether that coin is still there"
}

type Offset = Int where 0 <= it < 32

pub table SweeperField | offset: Offset | width: Width | meaning: Str {
  x                    | 0              | 3            | "column"
  y                    | 3              | 3            | "row"
  facing               | 6              | 2            | "which way a dash goes"
  load                 | 8              | 4            | "dust in the pan"
  score                | 12             | 12           | "points"
  stun                 | 24             | 3            | "frames until it can move"
  cooldown             | 27             | 4            | "frames until it can dash"
  held                 | 31             | 1            | "whether dash was down last frame"
}

pub type Field = world(WorldField) | sweeper(Player, SweeperField)

// Every field, in the order of their bits.
pub const fields: List<Field> = list_fields()

fn list_fields() -> List<Field> {
  var all = WorldField.all.map(part => Field.world(part))
  for player in 0..player_count {
    for part in SweeperField.all { all.push(:sweeper(player, part)) }
  }

  all
}

pub inline fn Field.start(self) -> Bit {
  match self {
    :world(part) => part.start
    :sweeper(player, part) => 128 + 32 * player + part.offset
  }
}

pub inline fn Field.width(self) -> Width {
  match self {
    :world(part) => part.width
    :sweeper(_, part) => part.width
  }
}

pub inline fn Field.largest(self) -> u64 { u64.max_value() >> (64 - @width()) }

// Returns the name that layouts and reports use, in which players count from 1.
pub fn Field.label(self) -> Text {
  match self {
    :world(part) => part.name
    :sweeper(player, part) => "p{player + 1}.{part.name}"
  }
}

const labels: List<Text> = fields.map(field => field.label())

// Returns the field that has this label.
pub fn Field.labeled(label: Str) -> Field? { fields[try labels.find_where(each => each == label)] }

// The build tries every field, and finds that each one's label leads back to it.
const labels_lead_back: Bool = fields.all(field => Field.labeled(field.label()) == field)
claim labels_lead_back
claim every field: Field { fields.has(field) }

pub spec fn State.value(self, field: Field) -> u64 {
  opaque

  claim result <= field.largest()

  (@words[field.start() / 64] >> (field.start() % 64)) & field.largest()
}

pub inline fn State.get(self, field: Field) -> u64 {
  claim result == @value(field)

  (@words[field.start() / 64] >> (field.start() % 64)) & field.largest()
}

pub inline fn State.set(edit self, field: Field, value: u64) {
  require value <= field.largest()
  claim every other: Field {
    @value(other) == if other == field { value } else { (old self).value(other) }
  } by {
    sets_one_field(old self, self, field, value, other)
  }

  shift = field.start() % 64
  edit word = @words[field.start() / 64]
  word = (word & ~(field.largest() << shift)) | (value << shift)
}

pub spec fn Field.has(self, bit: Int) -> Bool { @start() <= bit < @start() + @width() }

pub spec fn is_set(words: Words, bit: Bit) -> Bool { has_bit(words[bit / 64], bit % 64) }

pub spec fn State.has(self, bit: Bit) -> Bool { is_set(@words, bit) }

// Whether some bit is set in both.
pub spec fn State.meets(self, other: State) -> Bool {
  any index in 0..word_count { @words[index] & other.words[index] != 0 }
}

pub inline fn State.is_on(self, bit: Bit) -> Bool {
  claim result == @has(bit)

  (@words[bit / 64] >> (bit % 64)) & 1 == 1
}

// Returns the bits that are set in either.
pub inline fn State.union(self, other: State) -> State {
  claim every bit: Bit { result.has(bit) == (@has(bit) or other.has(bit)) }

  State { words: array.filled_by(index => @words[index] | other.words[index]) }
}

pub fn Field.holding(bit: Bit) -> Field {
  claim result.has(bit)

  fields.first_where(field => field.start() <= bit < field.start() + field.width())
    else panic("every bit is in a field")
}

// Returns the lowest bit in which two states differ.
pub fn State.first_difference(self, other: State) -> Bit? {
  claim (result is none) == (self == other)
  claim if result is some(bit) {
    @has(bit) != other.has(bit) and every lower in 0..bit { @has(lower) == other.has(lower) }
  }

  for index in 0..word_count {
    if @words[index] != other.words[index] {
      return 64 * index + first_difference_in_word(@words[index], other.words[index])
    }
  }

  none
}

fn first_difference_in_word(a: u64, b: u64) -> Int {
  require a != b
  claim 0 <= result < 64 and has_bit(a, result) != has_bit(b, result) by bits
  claim every lower in 0..64 {
    if lower < result { has_bit(a, lower) == has_bit(b, lower) }
  } by bits

  (a ^ b).trailing_zeros()
}
