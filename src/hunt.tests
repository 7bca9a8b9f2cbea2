import ./helpers { full_layout, layout_of, layout_with, shuffled_entries }
import ./state

const quick = Plan { seed: 1, matches: 20, frames: 200, max_delay: 4 }

test "the full layout passes every match" {
  outcome = search(full_layout(), quick)
  expect outcome.desync is none and outcome.matches_played == 20 and outcome.effort.rewinds > 2000
}

test "any field that's left out is found" {
  field = each(state.fields)
  expect search(layout_with(field, 0), quick).desync?.field == field
}

// A clock or a score needs a long match to reach its top bit, so test/hunt.sh tries those.
test "any field that's one bit below its full width is found" {
  field = each(state.fields.filter(field => field is not :world(:clock) | :sweeper(_, :score)))
  expect search(layout_with(field, field.width() - 1), quick).desync?.field == field
}

// The plain version of `search`.
fn one_at_a_time(layout: Layout, plan: Plan) -> Outcome {
  var outcome = Outcome {}
  while outcome.matches_played < plan.matches and outcome.desync is none {
    outcome.matches_played += 1
    verdict = compare.check(layout, plan.match_at(outcome.matches_played))
    outcome.effort.rewinds += verdict.effort.rewinds
    outcome.effort.replayed_frames += verdict.effort.replayed_frames
    outcome.desync = verdict.desync
  }

  outcome
}

test "a hunt's outcome is that of playing the matches one at a time" {
  layout = layout_with(:sweeper(0, :score), 4)
  plan = Plan { seed: each(0..6), matches: 30, frames: 80, max_delay: 2 }
  expect search(layout, plan) == one_at_a_time(layout, plan)
}

test "a hunt that fails after its first batch, or not at all, agrees with one match at a time" {
  layout = layout_with(:sweeper(0, :score), each(4, 12))
  plan = Plan { seed: 1, matches: 1100, frames: 30, max_delay: 3 }
  outcome = search(layout, plan)
  expect outcome == one_at_a_time(layout, plan) and outcome.matches_played > first_batch
}

// About one draw in 2^32 does this, so the seed was found by a search.
test "a match that's in doubt is checked again, and the hunt goes on" {
  plan = Plan { seed: 282_367, matches: 20, frames: 200, max_delay: 3 }
  tallies = play_batch(Packer(full_layout()), plan, Leap(plan.frames), 1, plan.matches)
  expect tallies.count(tally => tally is none) == 1 and tallies[3] is none
  expect search(full_layout(), plan) == one_at_a_time(full_layout(), plan)
}

type FewMatches = Int where 1 <= it <= 150
type FewFrames = Int where 1 <= it <= 12

test "a hunt of any layout agrees with playing the matches one at a time" (
  seed: Int,
  cuts: List<(state.Field, u8)>,
  matches: FewMatches,
  frames: FewFrames,
  max_delay: Lag,
) {
  layout = layout_of(shuffled_entries(seed, cuts.first_items(2)))
  plan = Plan { seed, matches, frames, max_delay }
  expect search(layout, plan) == one_at_a_time(layout, plan)
}
