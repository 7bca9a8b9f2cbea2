import ./bots { Lag }
import ./compare
import ./helpers { layout_with }

// Where a hunt goes wrong when one field has this width, by rewinding one match at a time.
fn plain_failure(plan: Plan, field: Field, width: Int) -> Place? {
  for match_number in 1..=plan.matches {
    if compare.check(layout_with(field, width), plan.match_at(match_number)).desync is some(found) {
      expect found.field == field
      return Place { match_number, frame: found.frame }
    }
  }

  none
}

// Tries each width in turn, as someone would by hand.
fn expect_exact(needs: Needs, plan: Plan, field: Field) {
  var width = 1, last_failure: Place? = none
  while plain_failure(plan, field, width) is some(place) {
    (width, last_failure) = (width + 1, place)
  }

  expect needs.of(field) == width and needs.failure_below(field) == last_failure
}

type FewMatches = Int where 1 <= it <= 5
type FewFrames = Int where 1 <= it <= 40

test "a need is the first width that passes, and one less fails where it's said to" (
  seed: Int,
  matches: FewMatches,
  frames: FewFrames,
  max_delay: Lag,
  field: Field,
) {
  plan = Plan { seed, matches, frames, max_delay }
  expect_exact(Needs(plan), plan, field)
}

test "every field's need is exact once the game has got going" {
  plan = Plan { seed: 1, matches: 3, frames: 150, max_delay: each(1, 8) }
  needs = Needs(plan)
  for field in state.fields { expect_exact(needs, plan, field) }
}

test "a match after the first batch can set a need" {
  plan = Plan { seed: 8, matches: 1200, frames: 12, max_delay: 2 }
  needs = Needs(plan)
  late =
    state.fields.filter(field => (needs.failure_below(field)?.match_number else 0) > batch_size)
  expect not late.is_empty()
  for field in late { expect_exact(needs, plan, field) }
}
