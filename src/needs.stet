// Finds how many bits each field needs, for a hunt to be clean.
//
// Each match is played once, straight through, which settles every width of every field at once.
part proofs/needs

import parallel
import ./compare { Desync }
import ./timeline
import ./forecast
import ./hunt { Plan }
import ./layout { Layout }
import ./runs { Frame }
import ./state { Bit, Field, State, Width, bit_count }

// Where a hunt goes wrong.
pub data Place { match_number: Int, frame: Size }

// For each bit of the state, the first match of a hunt that needs it saved, if any does.
pub type Needs { pub readonly plan: Plan, first_match: [Int?; bit_count] }
  claim every bit: Bit {
    is_first_to_need(@plan, bit, @first_match[bit], @plan.matches)
  }

// Whether the layout has this width for one field, and every other in full.
pub spec fn cuts(layout: Layout, field: Field, width: Int) -> Bool {
  every other: Field {
    layout.gives(other, if other == field { width } else { other.width() })
  }
}

pub spec fn passes(layout: Layout, plan: Plan) -> Bool {
  every number in 1..=plan.matches { plan.is_clean(layout, number) }
}

// Whether a hunt first goes wrong at this place, and in this field.
pub spec fn fails_at(layout: Layout, plan: Plan, place: Place, field: Field) -> Bool {
  1 <= place.match_number <= plan.matches
    and (every earlier in 1..place.match_number { plan.is_clean(layout, earlier) })
    and any found: Desync {
      compare.is_verdict(layout, plan.match_at(place.match_number), found)
        and found.frame == place.frame
        and found.field == field
    }
}

// Only this many matches' answers are held at once, however many there are.
const batch_size = 1024

pub fn Needs.new(plan: Plan) -> Needs uses nothing {
  claim result.plan == plan

  var first_match: [Int?; bit_count] = [none; bit_count], done = 0
  while done < plan.matches {
    (start, size) = (done, min(batch_size, plan.matches - done))
    for offset, needed in play_batch(plan, start, size) {
      invariant done == start + offset
      invariant every bit: Bit { is_first_to_need(plan, bit, first_match[bit], done) }

      done += 1
      for bit in 0..bit_count {
        if first_match[bit] is none and needed.is_on(bit) { first_match[bit] = done }
      }
    }
  }

  Needs { plan, first_match }
}

// Returns the bits that each of the matches after the first `done` needs.
fn play_batch(plan: Plan, done: Int, size: Size) -> List<State> {
  require 0 <= done <= plan.matches - size
  claim result.size == size
  claim every offset, needed in result {
    every bit: Bit { needed.has(bit) == is_needed(plan, done + offset + 1, bit) }
  }

  parallel.filled_by(size, offset => forecast.needed_bits(plan.match_at(done + offset + 1)))
}

// Returns the fewest bits, at least 1, with which the hunt is clean if the others are full.
pub fn Needs.of(self, field: Field) -> Width {
  claim @is_widest(field, result)
  claim every layout: Layout, width: Int {
    if cuts(layout, field, width) { passes(layout, @plan) == (width >= result) }
  } by {
    if cuts(layout, field, width) { @cut_passes(layout, field, width, result) }
  }

  for width in reverse 2..=field.width() {
    if @first_match[field.start() + width - 1] is not none { return width }
  }

  1
}

// Returns where the hunt goes wrong if this field has one bit less than it needs, and the others
// are full. It's none for a need of 1.
pub fn Needs.failure_below(self, field: Field) -> Place? {
  claim (result is none) == (@of(field) == 1)
  claim every layout: Layout {
    if result is some(place) and cuts(layout, field, @of(field) - 1) {
      fails_at(layout, @plan, place, field)
    }
  }

  width = @of(field) - 1
  if width == 0 { return none }

  match_number = @first_match[field.start() + width] else never
  narrow = Layout.of(other => if other == field { width } else { other.width() })
  proof @one_bit_short(narrow, field, width, match_number)
  found = forecast.first_desync(narrow, @plan.match_at(match_number)) else never
  prove every layout: Layout {
    if cuts(layout, field, width) {
      fails_at(layout, @plan, Place { match_number, frame: found.frame }, field)
    }
  } by {
    if cuts(layout, field, width) {
      @one_bit_short(layout, field, width, match_number)
      cuts_fail_alike(narrow, layout, field, width, @plan.match_at(match_number), found)
    }
  }

  Place { match_number, frame: found.frame }
}
