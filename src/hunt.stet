// Checks a layout on one made-up match after another, until one goes wrong.
import arrays
import parallel
import ./bots { Lag }
import ./compare { Desync, Verdict }
import ./layout { Layout }
import ./runs { Effort, Frame }
import ./wide/bots as wide_bots { Bots }
import ./wide/dice { Leap }
import ./wide/layout as wide_layout { Packer }
import ./wide/rows { lane_count }
import ./wide/runs as wide_runs
import ./forecast

pub type MatchCount = Int where it >= 1
pub type FrameCount = Int where 1 <= it <= runs.max_frames

pub data Plan { seed: Int, matches: MatchCount, frames: FrameCount, max_delay: Lag }

// If there's a desync, it's in the last of the matches that were played.
pub data Outcome { matches_played: Int = 0, effort: Effort = Effort {}, desync: Desync? = none }

// Matches run side by side in batches. These start small, since most bad layouts fail at once.
const first_batch = 4 * lane_count
const largest_batch = 64 * lane_count

// Matches count from 1.
pub fn Plan.match_at(self, number: Int) -> List<Frame> {
  bots.make_match(@seed, number, @frames, @max_delay)
}

// The outcome is that of playing the matches in order, however many cores there are.
pub fn search(layout: Layout, plan: Plan) -> Outcome {
  tested claim 1 <= result.matches_played <= plan.matches
  tested claim result.desync == compare.check(layout, plan.match_at(result.matches_played)).desync
  tested claim result.desync is not none or result.matches_played == plan.matches
  tested claim every number in 1..result.matches_played {
    compare.check(layout, plan.match_at(number)).desync is none
  }

  (packer, leap) = (Packer(layout), Leap(plan.frames))
  var outcome = Outcome {}
  while outcome.matches_played < plan.matches {
    done = outcome.matches_played
    size =
      min((3 * min(done, largest_batch)).clamp(first_batch, largest_batch), plan.matches - done)
    for clean_effort in play_batch(packer, plan, leap, done + 1, size) {
      outcome.matches_played += 1
      verdict = match clean_effort {
        some(effort) => Verdict { desync: none, effort }
        none => verdict_on(layout, plan.match_at(outcome.matches_played))
      }

      outcome.effort.rewinds += verdict.effort.rewinds
      outcome.effort.replayed_frames += verdict.effort.replayed_frames
      outcome.desync = verdict.desync
      if outcome.desync is not none { return outcome }
    }
  }

  outcome
}

fn verdict_on(layout: Layout, frames: [Frame]) -> Verdict {
  Verdict { desync: forecast.first_desync(layout, frames), effort: runs.effort(frames) }
}

// Returns the effort of each match that's found to be clean, from the one numbered `first`.
fn play_batch(packer: Packer, plan: Plan, leap: Leap, first: Int, size: Size) -> List<Effort?> {
  var numbers = List.filled_by(size, at => first + at)
  delays = parallel
    .map(numbers.chunks(lane_count).list(), group => {
      lineup = plan.lineup(group, leap)
      List.filled_by(group.size, lane => lineup.longest_delay(lane))
    })
    .flatten()

  // A group takes as long as its deepest rewinds do, so like goes with like. The slowest start
  // first.
  numbers.sort_by_int(number => -Int(delays[number - first]))
  groups = numbers.chunks(lane_count).map(group => group.sorted())
  results = parallel.map(
    groups,
    group => wide_runs.clean_efforts(packer, plan.lineup(group, leap), plan.frames),
  )

  var efforts = List<Effort?>.filled(size, none)
  for at, group in groups {
    for lane, number in group { efforts[number - first] = results[at][lane] }
  }

  efforts
}

// Any spare lanes repeat the last match.
fn Plan.lineup(self, numbers: [Int], leap: Leap) -> Bots {
  Bots(@seed, arrays.filled_by(lane => numbers[min(lane, numbers.size - 1)]), leap, @max_delay)
}
