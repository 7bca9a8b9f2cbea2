// Gives each field of a layout the width that it needs.
import ./hunt
import ./layout { Layout }
import ./needs { Needs, Place }
import ./state { Field, Width }

pub type Spare = Int where 0 <= it <= 64

// How many bits to allow above each need, and whether to narrow a field that has more.
// Neither applies to the fields that are kept.
pub data Policy { spare: Spare, trim: Bool, kept: List<Field> = [] }

// A field whose width changes. The hunt goes wrong at `failure` with one bit less than `need`.
pub data Change { field: Field, before: Int, after: Width, need: Width, failure: Place? }

spec fn Change.is_from(self, original: Layout, needs: Needs) -> Bool {
  @before == original.saved_width(@field)
    and @after != @before
    and @need == needs.of(@field)
    and @failure == needs.failure_below(@field)
}

// The changes are in the order of the fields' bits.
pub data Fit { layout: Layout, changes: List<Change>, was_short: Bool }

fn Policy.fitted_width(self, field: Field, before: Int, need: Width) -> Width {
  require before <= field.width()

  // Even a kept field gets its need, or the fitted layout could fail its hunt.
  if @kept.has(field) { return max(before, need) }

  target = min(need + @spare, field.width())
  if @trim { target } else { max(before, target) }
}

pub fn Fit.new(original: Layout, needs: Needs, policy: Policy) -> Fit {
  claim every field: Field {
    (before, after) = (original.saved_width(field), result.layout.saved_width(field))
    target = min(needs.of(field) + policy.spare, field.width())
    result.layout.gives(field, after)
      and after
        == if policy.kept.has(field) {
          if before < needs.of(field) { needs.of(field) } else { before }
        } else {
          if before < target or policy.trim { target } else { before }
        }
  }

  claim result.was_short == any field: Field { original.saved_width(field) < needs.of(field) }

  // The changes are just the fields whose widths differ, and all that they say is true.
  claim every change in result.changes {
    change.is_from(original, needs) and change.after == result.layout.saved_width(change.field)
  }

  claim every field: Field {
    result.layout.saved_width(field) == original.saved_width(field)
      or any change in result.changes { change.field == field }
  }

  var changes = List<Change>()
  for at, field in state.fields {
    invariant every change in changes {
      change.is_from(original, needs)
        and change.after == policy.fitted_width(change.field, change.before, change.need)
    }

    invariant every done in state.fields[..at] {
      policy.fitted_width(done, original.saved_width(done), needs.of(done))
          == original.saved_width(done)
        or any change in changes { change.field == done }
    }

    (before, need) = (original.saved_width(field), needs.of(field))
    after = policy.fitted_width(field, before, need)
    if after != before {
      changes.push(Change { field, before, after, need, failure: needs.failure_below(field) })
    }
  }

  prove every field: Field { state.fields.has(field) }
  Fit {
    layout: Layout.of(
      field => policy.fitted_width(field, original.saved_width(field), needs.of(field))
    ),
    changes,
    was_short: state.fields.any(field => original.saved_width(field) < needs.of(field)),
  }
}

pub fn Fit.new_widths(self) -> List<(Field, Width)> {
  @changes.map(change => (change.field, change.after))
}

// A layout with the fitted widths, in any order, passes the hunt, and a second fit leaves it alone.
pub proof fn one_fit_is_enough(original: Layout, needs: Needs, policy: Policy, saved: Layout) {
  claim if Fit(original, needs, policy) returns first and saved.has_same_widths(first.layout) {
    (if hunt.search(saved, needs.plan) returns outcome { outcome.desync is none })
      and if Fit(saved, needs, policy) returns second {
        second.changes.is_empty() and not second.was_short
      }
  }

  if Fit(original, needs, policy) returns first and saved.has_same_widths(first.layout) {
    prove every field: Field { saved.gives(field, first.layout.saved_width(field)) }
    needs.are_enough(saved)
    if Fit(saved, needs, policy) returns second and second.changes.size > 0 {
      spec field = second.changes[0].field
      prove second.layout.saved_width(field) == saved.saved_width(field)
    }

    if hunt.search(saved, needs.plan) returns outcome {
      unfold needs.plan.is_clean(saved, outcome.matches_played)
    }
  }
}

// Which other fields are kept makes no difference to a field's width, or to its change.
pub proof fn other_keeps_are_ignored(
  original: Layout,
  needs: Needs,
  a: Policy,
  b: Policy,
  field: Field,
) {
  require a.spare == b.spare, a.trim == b.trim, a.kept.has(field) == b.kept.has(field)
  claim if Fit(original, needs, a) returns first and Fit(original, needs, b) returns second {
    first.layout.saved_width(field) == second.layout.saved_width(field)
      and every change in first.changes {
        if change.field == field { second.changes.has(change) }
      }
  }
}
