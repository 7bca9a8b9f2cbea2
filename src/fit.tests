import ./bots { Lag }
import ./helpers { full_layout, layout_of, layout_with, shuffled_entries }
import ./hunt { Plan }

const clock = Field.world(:clock)

// The clock gets to 19, which takes 5 of its 16 bits.
const small_plan = Plan { seed: 1, matches: 2, frames: 20, max_delay: 1 }

// Returns the clock's fitted width, and whether the layout was short.
fn fit_clock(before: Int, spare: Spare, trim: Bool) -> (Int, Bool) {
  fitted = Fit(layout_with(clock, before), Needs(small_plan), Policy { spare, trim })
  (fitted.layout.saved_width(clock), fitted.was_short)
}

test fit_clock {
  0, 0, false  => (5, true)
  4, 0, false  => (5, true)
  4, 0, true   => (5, true)
  5, 0, false  => (5, false)
  5, 2, false  => (7, false)
  9, 2, false  => (9, false)
  9, 2, true   => (7, false)
  4, 64, false => (16, true)
}

test "a kept field stays as it is, unless it's short, and then gets just its need" {
  before = each(0..=16)
  policy = Policy { spare: each(0, 2, 64), trim: each(false, true), kept: [clock] }
  fitted = Fit(layout_with(clock, before), Needs(small_plan), policy)
  expect (fitted.layout.saved_width(clock), fitted.was_short)
    == if before < 5 { (5, true) } else { (before, false) }
}

type FewMatches = Int where 1 <= it <= 20
type FewFrames = Int where 1 <= it <= 30

test "a fitted layout passes its hunt, has just the listed changes, and is then left alone" (
  seed: Int,
  cuts: List<(Field, u8)>,
  matches: FewMatches,
  frames: FewFrames,
  max_delay: Lag,
  policy: Policy,
) {
  (original, plan) =
    (layout_of(shuffled_entries(seed, cuts)), Plan { seed, matches, frames, max_delay })
  needs = Needs(plan)
  fitted = Fit(original, needs, policy)
  expect hunt.search(fitted.layout, plan).desync is none

  differences = state.fields
    .map(field => (field, original.saved_width(field), fitted.layout.saved_width(field)))
    .filter(((_, before, after)) => before != after)
  expect fitted.changes.map(change => (change.field, change.before, Int(change.after)))
    == differences

  expect Fit(fitted.layout, needs, policy)
    == Fit { layout: fitted.layout, changes: [], was_short: false }
}

test "keeping a field makes no difference to the others, or to whether the layout was short" (
  seed: Int,
  cuts: List<(Field, u8)>,
  policy: Policy,
  field: Field,
) {
  (original, needs) = (layout_of(shuffled_entries(seed, cuts)), Needs(Plan { ..small_plan, seed }))
  plain = Fit(original, needs, policy)
  keeping = Fit(original, needs, Policy { ..policy, kept: policy.kept + [field] })
  expect keeping.was_short == plain.was_short
  expect keeping.changes.filter(change => change.field != field)
    == plain.changes.filter(change => change.field != field)
}

test "a field that's left out is short, even if the hunt would miss it" {
  plan = Plan { seed: 1, matches: 1, frames: 1, max_delay: 1 }
  (field, policy) = (Field.sweeper(3, :score), Policy { spare: 0, trim: false })
  expect hunt.search(layout_with(field, 0), plan).desync is none

  fitted = Fit(layout_with(field, 0), Needs(plan), policy)
  expect fitted.was_short
  expect fitted.changes == [Change { field, before: 0, after: 1, need: 1, failure: none }]
  expect not Fit(full_layout(), Needs(plan), policy).was_short
}

test "a kept field that's left out is short, since other widths decide if the hunt misses it" {
  (plan, field) =
    (Plan { seed: 49, matches: 1, frames: 12, max_delay: 8 }, Field.sweeper(0, :score))
  (original, needs) = (layout_with(field, 0), Needs(plan))
  trimmed = state.fields.filter(other => other != field).map(other => (other, Int(needs.of(other))))
  expect hunt.search(original, plan).desync is none
  expect hunt.search(layout_of(trimmed), plan).desync is not none

  fitted = Fit(original, needs, Policy { spare: 0, trim: true, kept: [field] })
  expect fitted.was_short and fitted.layout.saved_width(field) == 1
  expect hunt.search(fitted.layout, plan).desync is none
}
