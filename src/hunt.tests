import ./helpers { full_layout, layout_with }
import ./state

const quick = Plan { seed: 1, matches: 20, frames: 200, max_delay: 4 }

test "the full layout passes every match" {
  outcome = search(full_layout(), quick)
  expect outcome.desync is none and outcome.matches_played == 20 and outcome.effort.rewinds > 2000
}

test "any field that's left out is found" {
  field = each(state.fields)
  expect search(layout_with(field, 0), quick).desync?.field == field
}

// A clock or a score needs a long match to reach its top bit, so test/run.sh tries those.
test "any field that's one bit short is found" {
  field = each(state.fields.filter(field => field is not :world(:clock) | :sweeper(_, :score)))
  expect search(layout_with(field, field.width() - 1), quick).desync?.field == field
}

test "the outcome is that of playing the matches one at a time" {
  layout = layout_with(:sweeper(0, :score), 4)
  plan = Plan { seed: each(0..6), matches: 30, frames: 80, max_delay: 2 }
  var expected = Outcome {}
  while expected.matches_played < plan.matches and expected.desync is none {
    expected.matches_played += 1
    verdict = compare.check(layout, plan.match_at(expected.matches_played))
    expected.effort.rewinds += verdict.effort.rewinds
    expected.effort.replayed_frames += verdict.effort.replayed_frames
    expected.desync = verdict.desync
  }

  expect search(layout, plan) == expected
}
