// Finds how many bits each field needs, for a hunt to be clean.
//
// Each match is played once, straight through, which settles every width of every field at once.
import parallel
import ./forecast
import ./hunt { Plan }
import ./layout { Layout }
import ./state { Field, Width, bit_count }

// Where a hunt goes wrong.
pub data Place { match_number: Int, frame: Size }

// For each bit of the state, the first match of a hunt that needs it saved, if any does.
pub type Needs { plan: Plan, first_match: [Int?; bit_count] }

// Only this many matches' answers are held at once, however many there are.
const batch_size = 1024

pub fn Needs.new(plan: Plan) -> Needs uses nothing {
  var first_match: [Int?; bit_count] = [none; bit_count], done = 0
  while done < plan.matches {
    size = min(batch_size, plan.matches - done)
    for needed in parallel.filled_by(
      size,
      at => forecast.needed_bits(plan.match_at(done + at + 1)),
    ) {
      done += 1
      for bit, edit first in first_match {
        if first is none and needed.is_on(bit) { first = done }
      }
    }
  }

  Needs { plan, first_match }
}

// Returns the fewest bits, at least 1, with which the hunt is clean if the others are full.
pub fn Needs.of(self, field: Field) -> Width {
  for width in reverse 2..=field.width() {
    if @first_match[field.start() + width - 1] is not none { return width }
  }

  1
}

// Returns where the hunt goes wrong if this field has one bit less than it needs, and the others
// are full. It's none for a need of 1.
pub fn Needs.failure_below(self, field: Field) -> Place? {
  width = @of(field) - 1
  if width == 0 { return none }

  match_number = try @first_match[field.start() + width]
  narrow = Layout.of(other => if other == field { width } else { other.width() })
  found = try forecast.first_desync(narrow, @plan.match_at(match_number))
  Place { match_number, frame: found.frame }
}
