// Checks a layout on one made-up match after another, until one goes wrong.
import parallel
import ./array
import ./bots { Lag }
import ./compare { Desync, Verdict }
import ./forecast
import ./layout { Layout }
import ./runs { Effort, Frame }
import ./wide/bots as wide_bots { Bots }
import ./wide/dice { Leap }
import ./wide/layout as wide_layout { Packer }
import ./wide/rows { lane_count }
import ./wide/runs as wide_runs { Tally }

pub type MatchCount = Int where it >= 1
pub type FrameCount = Int where 1 <= it <= runs.max_frames

pub data Plan { seed: Int, matches: MatchCount, frames: FrameCount, max_delay: Lag }

// If there's a desync, it's in the last of the matches that were played.
pub data Outcome { matches_played: Int = 0, effort: Effort = Effort {}, desync: Desync? = none }

// Matches run side by side in batches. These start small, since most bad layouts fail at once.
const first_batch = 4 * lane_count
const largest_batch = 64 * lane_count

// The lanes take as long for one match as for 64, so a hunt this small is quicker without them.
const most_plain_matches = 16
const plain_batch = 4

// Matches count from 1.
pub fn Plan.match_at(self, number: Int) -> List<Frame> {
  bots.make_match(@seed, number, @frames, @max_delay)
}

// The outcome is that of playing the matches in order, however many cores there are.
pub fn search(layout: Layout, plan: Plan) -> Outcome {
  claim 1 <= result.matches_played <= plan.matches
  tested claim result.desync == compare.check(layout, plan.match_at(result.matches_played)).desync
  claim result.desync is not none or result.matches_played == plan.matches
  claim if result.desync is not none {
    compare.is_verdict(layout, plan.match_at(result.matches_played), result.desync)
  }

  tested claim every number in 1..result.matches_played {
    compare.check(layout, plan.match_at(number)).desync is none
  }

  if plan.matches <= most_plain_matches { return search_plainly(layout, plan) }

  (packer, leap) = (Packer(layout), Leap(plan.frames))
  var outcome = Outcome {}
  while outcome.matches_played < plan.matches {
    invariant outcome.desync is none

    done = outcome.matches_played
    usual_size = if done < largest_batch / 4 { max(3 * done, first_batch) } else { largest_batch }
    size = min(usual_size, plan.matches - done)
    for entry in play_batch(packer, plan, leap, done + 1, size) {
      invariant outcome.desync is none

      outcome.add(match entry.tally {
        some(tally) => Verdict { desync: none, effort: tally.effort() }
        none => verdict_on(layout, plan.match_at(outcome.matches_played + 1))
      })

      if outcome.desync is not none { return outcome }
    }
  }

  outcome
}

fn search_plainly(layout: Layout, plan: Plan) -> Outcome {
  claim 1 <= result.matches_played <= plan.matches
  claim compare.is_verdict(layout, plan.match_at(result.matches_played), result.desync)
  claim result.desync == compare.check(layout, plan.match_at(result.matches_played)).desync
  claim result.desync is not none or result.matches_played == plan.matches
  claim every number in 1..result.matches_played {
    compare.check(layout, plan.match_at(number)).desync is none
  }

  var outcome = Outcome {}
  while outcome.matches_played < plan.matches {
    done = outcome.matches_played
    size = min(plain_batch, plan.matches - done)
    for verdict in parallel.filled_by(
      size,
      i => compare.check(layout, plan.match_at(done + i + 1)),
    ) {
      outcome.add(verdict)
      if outcome.desync is not none { return outcome }
    }
  }

  outcome
}

inline fn Outcome.add(edit self, verdict: Verdict) {
  @matches_played += 1
  @effort.rewinds += verdict.effort.rewinds
  @effort.replayed_frames += verdict.effort.replayed_frames
  @desync = verdict.desync
}

// For a match that the lanes didn't clear. It has almost always gone wrong, and this says where.
fn verdict_on(layout: Layout, frames: [Frame]) -> Verdict {
  claim compare.is_verdict(layout, frames, result.desync)

  Verdict { desync: forecast.first_desync(layout, frames), effort: runs.effort(frames) }
}

// One match of a batch. It has a tally once the lanes have played it and found it clean.
data Entry { offset: u16, longest_delay: u8 = 0, tally: Tally? = none }

// Plays the matches from the one numbered `first`, and returns them in order.
fn play_batch(packer: Packer, plan: Plan, leap: Leap, first: Int, size: Size) -> List<Entry> {
  claim result.size == size

  var entries = List.filled_by(size, offset => Entry { offset: u16(offset) })
  entries.parallel_chunks(lane_count, (_, edit group) => {
    lineup = plan.lineup(first, group, leap)
    for lane, edit entry in group { entry.longest_delay = lineup.longest_delay(lane) }
  })

  // A group takes as long as its deepest rewinds do, so like goes with like, the slowest first.
  entries.sort_by(entry => ~entry.longest_delay)
  entries.parallel_chunks(lane_count, (_, edit group) => {
    // If the earliest match goes wrong, the rest don't matter. That's the one to have in lane 0.
    group.sort_by(entry => entry.offset)
    tallies = wide_runs.tally_clean_matches(packer, plan.lineup(first, group, leap), plan.frames)
    for lane, edit entry in group { entry.tally = tallies[lane] }
  })

  entries.sort_by(entry => entry.offset)
  entries
}

// Any spare lanes repeat the last match.
fn Plan.lineup(self, first: Int, group: [Entry], leap: Leap) -> Bots {
  numbers: [Int; lane_count] =
    array.filled_by(lane => first + group[min(lane, group.size - 1)].offset)
  Bots(@seed, numbers, leap, @max_delay)
}
