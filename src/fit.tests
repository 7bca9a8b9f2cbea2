import ./bots { Lag }
import ./helpers { full_layout, layout_of, layout_with, shuffled_entries }
import ./hunt { Plan }

const clock = Field.world(:clock)

// The clock gets to 19, which takes 5 of its 16 bits.
const short_plan = Plan { seed: 1, matches: 2, frames: 20, max_delay: 1 }

// Returns the clock's fitted width, and whether the layout was short.
fn fit_clock(before: Int, spare: Spare, trim: Bool) -> (Int, Bool) {
  fitted = Fit(layout_with(clock, before), Needs(short_plan), Policy { spare, trim })
  (fitted.layout.saved_width(clock), fitted.was_short)
}

test fit_clock {
  0, 0, false  => (5, true)
  4, 0, false  => (5, true)
  4, 0, true   => (5, true)
  5, 0, false  => (5, false)
  5, 2, false  => (7, false)
  9, 2, false  => (9, false)
  9, 2, true   => (7, false)
  4, 64, false => (16, true)
}

type Few = Int where 1 <= it <= 20
type Short = Int where 1 <= it <= 30

test "a fitted layout passes its hunt, has just the listed changes, and is then left alone" (
  seed: Int,
  cuts: List<(Field, u8)>,
  matches: Few,
  frames: Short,
  max_delay: Lag,
  policy: Policy,
) {
  (original, plan) =
    (layout_of(shuffled_entries(seed, cuts)), Plan { seed, matches, frames, max_delay })
  needs = Needs(plan)
  fitted = Fit(original, needs, policy)
  expect hunt.search(fitted.layout, plan).desync is none

  differences = state.fields
    .map(field => (field, original.saved_width(field), fitted.layout.saved_width(field)))
    .filter(((_, before, after)) => before != after)
  expect fitted.changes.map(change => (change.field, change.before, Int(change.after)))
    == differences

  expect Fit(fitted.layout, needs, policy)
    == Fit { layout: fitted.layout, changes: [], was_short: false }
}

test "a field that's left out is short, even if the hunt would miss it" {
  plan = Plan { seed: 1, matches: 1, frames: 1, max_delay: 1 }
  (field, policy) = (Field.sweeper(3, :score), Policy { spare: 0, trim: false })
  expect hunt.search(layout_with(field, 0), plan).desync is none

  fitted = Fit(layout_with(field, 0), Needs(plan), policy)
  expect fitted.was_short
  expect fitted.changes == [Change { field, before: 0, after: 1, need: 1, failure: none }]
  expect not Fit(full_layout(), Needs(plan), policy).was_short
}
