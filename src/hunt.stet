// Checks a layout on one made-up match after another, until one goes wrong.
import parallel
import ./bots { Lag }
import ./compare { Desync }
import ./layout { Layout }
import ./runs { Effort, Frame }

pub type MatchCount = Int where it >= 1
pub type FrameCount = Int where 1 <= it <= runs.max_frames

pub data Plan { seed: Int, matches: MatchCount, frames: FrameCount, max_delay: Lag }

// If there's a desync, it's in the last of the matches that were played.
pub data Outcome { matches_played: Int = 0, effort: Effort = Effort {}, desync: Desync? = none }

// Matches run side by side in batches. These start small, since most bad layouts fail at once.
const first_batch = 4
const largest_batch = 256

// Matches count from 1.
pub fn Plan.match_at(self, number: Int) -> List<Frame> {
  bots.make_match(@seed, number, @frames, @max_delay)
}

// The outcome is that of playing the matches in order, however many cores there are.
pub fn search(layout: Layout, plan: Plan) -> Outcome {
  claim 1 <= result.matches_played <= plan.matches
  claim result.desync == compare.check(layout, plan.match_at(result.matches_played)).desync
  claim result.desync is not none or result.matches_played == plan.matches
  claim every number in 1..result.matches_played {
    compare.check(layout, plan.match_at(number)).desync is none
  }

  var outcome = Outcome {}
  while outcome.matches_played < plan.matches {
    done = outcome.matches_played
    batch = min(done.clamp(first_batch, largest_batch), plan.matches - done)
    for verdict in parallel.filled_by(
      batch,
      i => compare.check(layout, plan.match_at(done + i + 1)),
    ) {
      outcome.matches_played += 1
      outcome.effort.rewinds += verdict.effort.rewinds
      outcome.effort.replayed_frames += verdict.effort.replayed_frames
      outcome.desync = verdict.desync
      if outcome.desync is not none { return outcome }
    }
  }

  outcome
}
