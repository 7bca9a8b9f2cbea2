// A generator for each lane, with the same numbers as random.Rng, which is xoshiro256**.
//
// Its step is linear over the bits of its state. So the state after n steps is an XOR of some of
// the next 256 states, and which ones depends only on n. That's what lets it leap ahead.
import random { Rng }
import cpu/simd512
import ../script { Seed, peeked, stepped }
import ./rows { lane_count }

// A polynomial over bits, whose lowest term is in the lowest bit.
type Polynomial = [u64; 4]

// What x^256 comes to, modulo the characteristic polynomial of the generator's step.
const top_term: Polynomial = [
  0x9d11_6f2b_b0f0_f001, 0x0280_002b_cefd_1a5e, 0x04b4_edcf_2625_9f85, 0x0003_c03c_3f3e_cb19,
]

// Some number of steps, as x to that power.
pub type Leap { terms: Polynomial, term_count: Int where 0 <= it <= 256 }

pub fn Leap.new(steps: Size) -> Leap {
  var terms: Polynomial = [1, 0, 0, 0]
  for bit in reverse 0..steps.bit_width() {
    terms = product(terms, terms)
    if (steps >> bit) & 1 == 1 { terms = times_x(terms) }
  }

  Leap { terms, term_count: min(steps, 255) + 1 }
}

inline fn has_term(terms: Polynomial, power: Int) -> Bool {
  (terms[power / 64] >> (power % 64)) & 1 == 1
}

fn sum(a: Polynomial, b: Polynomial) -> Polynomial {
  [a[0] ^ b[0], a[1] ^ b[1], a[2] ^ b[2], a[3] ^ b[3]]
}

fn times_x(a: Polynomial) -> Polynomial {
  shifted: Polynomial = [
    a[0] <<% 1,
    (a[1] <<% 1) | (a[0] >> 63),
    (a[2] <<% 1) | (a[1] >> 63),
    (a[3] <<% 1) | (a[2] >> 63),
  ]

  if has_term(a, 255) { sum(shifted, top_term) } else { shifted }
}

fn product(a: Polynomial, b: Polynomial) -> Polynomial {
  var total: Polynomial = [0; 4]
  for power in reverse 0..256 {
    total = times_x(total)
    if has_term(b, power) { total = sum(total, a) }
  }

  total
}

// Eight lanes' words fill a vector.
pub const group_size = 8
pub const group_count = lane_count / group_size

// The generators of one group of lanes.
pub type Dice { words: [[u64; group_size]; 4] = [[0; group_size]; 4] }

pub fn Dice.new() -> Dice { Dice {} }

pub type Die = Int where 0 <= it < group_size

pub inline fn Dice.seed(self, at: Die) -> Seed {
  (@words[0][at], @words[1][at], @words[2][at], @words[3][at])
}

pub fn Dice.set(edit self, at: Die, rng: Rng) {
  claim every each: Die {
    @seed(each) == if each == at { rng.stand_in() } else { (old self).seed(each) }
  }

  (@words[0][at], @words[1][at], @words[2][at], @words[3][at]) = rng.stand_in()
}

// Returns the number that one generator would give next.
pub inline fn Dice.peek(self, at: Die) -> u64 {
  claim result == peeked(@seed(at))

  (@words[1][at] *% 5).rotate_left(7) *% 9
}

pub inline fn Dice.step(edit self, at: Die, is_used: Bool = true) {
  claim @seed(at) == if is_used { stepped((old self).seed(at)) } else { (old self).seed(at) }
  claim every other: Die { other == at or @seed(other) == (old self).seed(other) }

  (a, b, c, d) = @seed(at)
  @words[0][at] = if is_used { a ^ d ^ b } else { a }
  @words[1][at] = if is_used { b ^ c ^ a } else { b }
  @words[2][at] = if is_used { c ^ a ^ (b <<% 17) } else { c }
  @words[3][at] = if is_used { (d ^ b).rotate_left(45) } else { d }
}

// Nothing is proved of where this lands, so whoever relies on it has to check.
pub simd fn Dice.after(self, leap: Leap) -> Dice {
  simd512.enable()
  var dice = self, total = Dice {}
  for power in 0..leap.term_count {
    mask = if has_term(leap.terms, power) { u64.max_value() } else { 0 }
    for word in 0..4 {
      for at in 0..group_size { total.words[word][at] ^= dice.words[word][at] & mask }
    }

    for at in 0..group_size { dice.step(at) }
  }

  total
}
