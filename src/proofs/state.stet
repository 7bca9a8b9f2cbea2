// How a state's words, bits and fields relate.
part of state

pub proof fn bits_decide(a: State, b: State) {
  claim if every bit: Bit { a.has(bit) == b.has(bit) } { a == b }

  if a.first_difference(b) is some(bit) { prove a.has(bit) != b.has(bit) }
}

pub proof fn fields_are_apart(a: Field, b: Field, bit: Bit) {
  about a.has(bit), b.has(bit)
  claim if a.has(bit) and b.has(bit) { a == b }
}

spec fn ones(width: Width) -> u64 { u64.max_value() >> (64 - width) }

proof fn bits_of_write(word: u64, shift: Int, width: Width, value: u64) {
  require 0 <= shift < 64, shift + width <= 64, value <= ones(width)
  claim every k in 0..64 {
    has_bit((word & ~(ones(width) <<% shift)) | (value <<% shift), k)
      == if shift <= k < shift + width { has_bit(value, k - shift) } else { has_bit(word, k) }
  } by bits

  claim every k in 0..64 {
    if k >= width { not has_bit(value, k) }
  } by bits
}

proof fn bits_of_field(game: State, field: Field) {
  claim every k in 0..64 {
    has_bit(game.value(field), k) == (k < field.width() and game.has(field.start() + k))
  }
}

proof fn same_bits(a: u64, b: u64) {
  require every k in 0..64 { has_bit(a, k) == has_bit(b, k) }
  claim a == b
}

proof fn sets_one_field(before: State, after: State, field: Field, value: u64, other: Field) {
  spec (index, shift) = (field.start() / 64, field.start() % 64)

  require value <= field.largest()
  require every k in 0..word_count {
    after.words[k]
      == if k == index {
        (before.words[k] & ~(field.largest() <<% shift)) | (value <<% shift)
      } else {
        before.words[k]
      }
  }

  claim after.value(other) == if other == field { value } else { before.value(other) }

  bits_of_write(before.words[index], shift, field.width(), value)
  prove every bit: Bit {
    after.has(bit)
      == if field.has(bit) { has_bit(value, bit - field.start()) } else { before.has(bit) }
  }

  bits_of_field(after, other)
  if other != field {
    bits_of_field(before, other)
    prove every k in 0..other.width() { not field.has(other.start() + k) } by {
      fields_are_apart(field, other, other.start() + k)
    }

    same_bits(after.value(other), before.value(other))
  }
}

pub proof fn fields_decide(a: State, b: State) {
  require every field: Field { a.value(field) == b.value(field) }
  claim a == b

  if a.first_difference(b) is some(bit) {
    spec field = Field.holding(bit)
    bits_of_field(a, field)
    bits_of_field(b, field)
    prove has_bit(a.value(field), bit - field.start())
      == has_bit(b.value(field), bit - field.start())
  }
}

proof fn counting_low_bits(word: u64, width: Int) {
  require 0 <= width <= 64, every k in 0..64 { has_bit(word, k) == (k < width) }
  claim word.count_ones() == width

  if width > 0 { prove ones(width).count_ones() == width by bits }
}

// A field that has just its lowest `width` bits set has that many.
pub proof fn counting_a_field(game: State, field: Field, width: Int) {
  require 0 <= width <= field.width()
  require every bit: Bit {
    if field.has(bit) { game.has(bit) == (bit < field.start() + width) }
  }

  claim game.value(field).count_ones() == width

  counting_low_bits(game.value(field), width)
}
