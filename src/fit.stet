// Gives each field of a layout the width that it needs.
import ./layout { Layout }
import ./needs { Needs, Place }
import ./state { Field, Width }

pub type Spare = Int where 0 <= it <= 64

// How many bits to allow above each need, and whether to narrow a field that has more.
pub data Policy { spare: Spare, trim: Bool }

// A field whose width changes. `failure` is where the hunt goes wrong with one bit less than
// `need`.
pub data Change { field: Field, before: Int, after: Width, need: Width, failure: Place? }

// The changes are in the order of the fields' bits.
pub data Fit { layout: Layout, changes: List<Change>, was_short: Bool }

fn Policy.fitted_width(self, field: Field, before: Int, need: Width) -> Width {
  require before <= field.width()

  target = min(need + @spare, field.width())
  if @trim { target } else { max(before, target) }
}

pub fn Fit.new(original: Layout, needs: Needs, policy: Policy) -> Fit {
  var changes = List<Change>()
  for field in state.fields {
    (before, need) = (original.saved_width(field), needs.of(field))
    after = policy.fitted_width(field, before, need)
    if after != before {
      changes.push(Change { field, before, after, need, failure: needs.failure_below(field) })
    }
  }

  Fit {
    layout: Layout.of(
      field => policy.fitted_width(field, original.saved_width(field), needs.of(field))
    ),
    changes,
    was_short: state.fields.any(field => original.saved_width(field) < needs.of(field)),
  }
}

pub fn Fit.new_widths(self) -> List<(Field, Width)> {
  @changes.map(change => (change.field, change.after))
}
