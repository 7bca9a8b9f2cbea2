// Checks a layout on one made-up match after another, until one goes wrong.
import cli
import parallel
import ./array
import ./bots { Lag }
import ./compare { Desync, Verdict }
import ./forecast
import ./layout { Layout }
import ./runs { Effort, Frame }
import ./script { Cast }
import ./timeline
import ./wide/bots as wide_bots { Bots }
import ./wide/dice { Leap }
import ./wide/layout as wide_layout { Packer }
import ./wide/rows { lane_count }
import ./wide/runs as wide_runs { Tally }

pub type MatchCount = Int where it >= 1
pub type FrameCount = Int where 1 <= it <= runs.max_frames

// Which matches to play. These are options of both a hunt and a fit, and their comments are the
// help.
pub data Plan {
  matches: MatchCount = 1000,  // how many matches to play
  frames: FrameCount = 3600,   // how long each one is
  max_delay: Lag = 8,          // how many frames late an input can be
  seed: Int = 1,               // picks the inputs and the delays
}

Plan is cli.Cli

// If there's a desync, it's in the last of the matches that were played.
pub data Outcome { matches_played: Int = 0, effort: Effort = Effort {}, desync: Desync? = none }

// Matches run side by side in batches. These start small, since most bad layouts fail at once.
const first_batch = 4 * lane_count
const largest_batch = 64 * lane_count

// The lanes take as long for one match as for 64, so a hunt this small is quicker without them.
const most_plain_matches = 16
const plain_batch = 4

// Matches count from 1.
pub fn Plan.match_at(self, number: Int) -> List<Frame> {
  claim never panics
  claim terminates
  claim result.size == @frames
  claim every cast: Cast {
    if @has_cast(number, cast) { result == cast.frames(@frames) }
  }

  bots.make_match(@seed, number, @frames, @max_delay)
}

spec fn Plan.has_cast(self, number: Int, cast: Cast) -> Bool {
  cast.max_delay == @max_delay and cast.is_of(@seed, number, @frames)
}

pub spec fn Plan.is_clean(self, layout: Layout, number: Int) -> Bool {
  opaque

  timeline.is_clean(layout, @match_at(number))
}

// The outcome is that of playing the matches in order, however many cores there are.
pub fn search(layout: Layout, plan: Plan) -> Outcome uses nothing {
  claim 1 <= result.matches_played <= plan.matches
  claim result.desync is not none or result.matches_played == plan.matches
  claim compare.is_verdict(layout, plan.match_at(result.matches_played), result.desync)
  claim every number in 1..result.matches_played { plan.is_clean(layout, number) }
  claim result.desync is not none or plan.is_clean(layout, plan.matches)

  // No bit that's saved is blamed, so a layout that saves them all never raises an alarm.
  claim if result.desync is some(found) { not layout.saves(found.bit) } by {
    if result.desync is some(blamed) {
      compare.blames_no_saved_bit(layout, plan.match_at(result.matches_played), blamed)
    }
  }

  // It gives the plain check's answers.
  claim if compare.check(layout, plan.match_at(result.matches_played)) returns verdict {
    result.desync == verdict.desync
  }

  claim every number in 1..result.matches_played {
    if compare.check(layout, plan.match_at(number)) returns verdict { verdict.desync is none }
  } by {
    unfold plan.is_clean(layout, number)
  }

  if plan.matches <= most_plain_matches {
    search_plainly(layout, plan)
  } else {
    search_in_lanes(layout, plan)
  }
}

// Whether every match so far was clean, apart from the last one if there's a desync.
spec fn Outcome.is_right(self, layout: Layout, plan: Plan) -> Bool {
  0 <= @matches_played <= plan.matches
    and (every number in 1..@matches_played { plan.is_clean(layout, number) })
    and if @desync is none {
      @matches_played == 0 or plan.is_clean(layout, @matches_played)
    } else {
      @matches_played > 0 and compare.is_verdict(layout, plan.match_at(@matches_played), @desync)
    }
}

fn search_in_lanes(layout: Layout, plan: Plan) -> Outcome {
  claim result.is_right(layout, plan)
  claim result.desync is not none or result.matches_played == plan.matches

  (packer, leap) = (Packer(layout), Leap(plan.frames))
  var outcome = Outcome {}
  while outcome.matches_played < plan.matches {
    invariant outcome.is_right(layout, plan) and outcome.desync is none

    done = outcome.matches_played
    usual_size = if done < largest_batch / 4 { max(3 * done, first_batch) } else { largest_batch }
    size = min(usual_size, plan.matches - done)
    for cleared in play_batch(packer, plan, leap, done + 1, size) {
      outcome.add(match cleared {
        some(tally) => Verdict { desync: none, effort: tally.effort() }
        none => verdict_on(layout, plan.match_at(outcome.matches_played + 1))
      })

      if outcome.desync is not none { return outcome }
    }
  }

  outcome
}

fn search_plainly(layout: Layout, plan: Plan) -> Outcome {
  claim result.is_right(layout, plan)
  claim result.desync is not none or result.matches_played == plan.matches

  var outcome = Outcome {}
  while outcome.matches_played < plan.matches {
    done = outcome.matches_played
    size = min(plain_batch, plan.matches - done)
    for offset, verdict in check_batch(layout, plan, done, size) {
      invariant outcome.is_right(layout, plan) and outcome.desync is none
      invariant outcome.matches_played == done + offset

      outcome.add(verdict)
      if outcome.desync is not none { return outcome }
    }
  }

  outcome
}

// Checks the matches after the first `done`.
fn check_batch(layout: Layout, plan: Plan, done: Int, size: Size) -> List<Verdict> {
  require 0 <= done <= plan.matches - size
  claim result.size == size
  claim every offset, verdict in result {
    compare.is_verdict(layout, plan.match_at(done + offset + 1), verdict.desync)
  }

  parallel.filled_by(size, offset => compare.check(layout, plan.match_at(done + offset + 1)))
}

inline fn Outcome.add(edit self, verdict: Verdict) {
  @matches_played += 1
  @effort.rewinds = total(@effort.rewinds, verdict.effort.rewinds)
  @effort.replayed_frames = total(@effort.replayed_frames, verdict.effort.replayed_frames)
  @desync = verdict.desync
}

// The claim on `main` allows a panic here.
inline fn total(a: Int, b: Int) -> Int {
  a.checked_add(b) else panic("no hunt runs for the centuries that 2^63 frames would take")
}

// For a match that the lanes didn't clear. It has almost always gone wrong, and this says where.
fn verdict_on(layout: Layout, frames: [Frame]) -> Verdict {
  claim compare.is_verdict(layout, frames, result.desync)

  Verdict { desync: forecast.first_desync(layout, frames), effort: runs.effort(frames) }
}

// One match of a batch. It has a tally once the lanes have played it and found it clean.
data Entry { offset: u16, longest_delay: u8 = 0, tally: Tally? = none }

// Plays the matches from the one numbered `first`, and returns a tally for each that it found
// clean.
fn play_batch(packer: Packer, plan: Plan, leap: Leap, first: Int, size: Size) -> List<Tally?> {
  require size <= largest_batch, first >= 1, size <= Int.max_value() - first + 1
  claim result.size == size
  claim every offset, tally in result {
    tally is none or plan.is_clean(packer.layout, first + offset)
  }

  var entries = List.filled_by(size, offset => Entry { offset: u16(offset) })
  entries.parallel_chunks(lane_count, (_, edit group) => {
    note_delays(edit group, plan.lineup(first, group, leap))
  })

  // A group takes as long as its deepest rewinds do, so like goes with like, the slowest first.
  entries.sort_by(entry => ~entry.longest_delay)
  entries.parallel_chunks(lane_count, (_, edit group) => {
    invariant every entry in entries {
      entry.offset < size and entry.is_right(packer.layout, plan, first)
    }

    play_group(edit group, packer, plan, leap, first)
  })

  var tallies: List<Tally?> = List.filled(size, none)
  for entry in entries { tallies[entry.offset] = entry.tally }

  tallies
}

spec fn Entry.is_right(self, layout: Layout, plan: Plan, first: Int) -> Bool {
  @tally is none or (first + @offset <= Int.max_value() and plan.is_clean(layout, first + @offset))
}

fn note_delays(edit group: [Entry], lineup: Bots) {
  require group.size <= lane_count
  claim every lane, entry in group {
    entry.offset == (old group)[lane].offset and entry.tally == (old group)[lane].tally
  }

  for lane, edit entry in group { entry.longest_delay = lineup.longest_delay(lane) }
}

fn play_group(edit group: [Entry], packer: Packer, plan: Plan, leap: Leap, first: Int) {
  require 1 <= group.size <= lane_count
  proved require every entry in group { first + entry.offset <= Int.max_value() }
  claim every entry in group {
    any before in old group { entry.offset == before.offset }
  }

  claim every entry in group { entry.is_right(packer.layout, plan, first) }

  // If the earliest match goes wrong, the rest don't matter. That's the one to have in lane 0.
  group.sort_by(entry => entry.offset)
  lineup = plan.lineup(first, group, leap)
  tallies = wide_runs.tally_clean_matches(packer, lineup, plan.frames)

  for lane, edit entry in group { entry.tally = tallies[lane] }
}

// Any spare lanes repeat the last match.
fn Plan.lineup(self, first: Int, group: [Entry], leap: Leap) -> Bots {
  require 1 <= group.size <= lane_count
  proved require every entry in group { first + entry.offset <= Int.max_value() }
  claim result.frames_made == 0
  claim every lane, entry in group {
    first + entry.offset <= Int.max_value()
      and result.casts[lane].opens(@seed, first + entry.offset)
      and result.casts[lane].max_delay == @max_delay
  }

  numbers: [Int; lane_count] =
    array.filled_by(lane => first + group[min(lane, group.size - 1)].offset)
  Bots(@seed, numbers, leap, @max_delay)
}
