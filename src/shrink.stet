// Trims a failing match to a short reproduction.
//
// It tries each kind of edit on long stretches of frames and then on shorter ones, and keeps an
// edit only if the match still fails in the same field. Most edits don't, and those are ruled out
// 64 at a time. The result is that of trying them one by one, which is how the tests' version does
// it.
part proofs/shrink

import ./compare { Desync }
import ./forecast { Forecast }
import ./game { Input }
import ./layout { Layout }
import ./runs { Frame }
import ./state { Player, player_count }
import ./timeline { straight_after }
import ./wide/game as wide_game { dash_bit }
import ./wide/rows { lane_count }
import ./wide/screen { Screening }

pub data Reproduction {
  frames: List<Frame>,
  desync: Desync,
  is_minimal: Bool,  // Whether it stopped because no edit worked, and not for lack of budget.
}

// Each of these makes a match simpler or leaves it alone, so a search that keeps them has to end.
type Edit =
  | drop
  | let_go(Player)
  | arrive_on_time
  | release_dash(Player)
  | stand_still(Player)
  | shorten_delay(Player)

const edits: List<Edit> = [Edit.drop]
  + List.filled_by(player_count, player => Edit.let_go(player))
  + [Edit.arrive_on_time]
  + List.filled_by(player_count, player => Edit.release_dash(player))
  + List.filled_by(player_count, player => Edit.stand_still(player))
  + List.filled_by(player_count, player => Edit.shorten_delay(player))

// With fewer edits than this, it's quicker to try each than to play them side by side.
const fewest_to_screen = 4

// The most that a Size can be. The budget is overdrawn by at most a few edits that cost this much.
const largest_cost = 1 << 56

type Shrinker {
  layout: Layout,
  frames: List<Frame>,  // The simplest failing match so far.
  desync: Desync,
  meter: Meter,
  budget: Int,
}
  claim compare.is_verdict(@layout, @frames, @desync)
  claim every method {
    @layout == old @layout
      and @desync.field == old @desync.field
      and @frames.size <= old @frames.size
  }

// `desync` is how `frames` fails. The budget is about how many frames may be played in all. It's
// not a time, so the result is the same on every machine. Each edit is charged for both of its runs
// in full, however it's ruled out.
pub fn shrink(layout: Layout, take frames: List<Frame>, desync: Desync, budget: Int) -> Reproduction
    uses nothing {
  require budget >= 0
  proved require compare.is_verdict(layout, frames, desync)
  claim compare.is_verdict(layout, result.frames, result.desync)
  claim if compare.check(layout, result.frames) returns verdict { verdict.desync == result.desync }

  claim result.desync.field == desync.field
  claim result.frames.size <= (old frames).size

  // However small the budget, it ends within one delay of where the match went wrong.
  claim every lag in 1..=runs.max_delay {
    if has_no_delay_over(old frames, lag) { result.frames.size <= desync.frame + lag }
  }

  var shrinker = Shrinker { layout, meter: Meter(frames), frames, desync, budget }
  shrinker.cut_tail()

  // A short rewind at every frame is cheap to play, and catches a bad value as soon as it appears.
  shrinker.attempt(shrinker.frames.map(frame => Frame { ..frame, delays: [1, 0, 0, 0] }))
  shrinker.cut_tail()

  while shrinker.budget > 0 and shrinker.try_every_length() {}

  Reproduction { frames: shrinker.frames, desync: shrinker.desync, is_minimal: shrinker.budget > 0 }
}

pub spec fn has_no_delay_over(frames: [Frame], lag: Int) -> Bool {
  every frame in frames, player: Player { frame.delays[player] <= lag }
}

// Returns whether it kept any edit. Long stretches go first, since they gain most for their cost.
fn Shrinker.try_every_length(edit self) -> Bool {
  var kept_any = false, length = @frames.size
  while length > 0 {
    for kind in edits {
      if @try_everywhere(kind, length) { kept_any = true }
    }

    length = if length == 1 { 0 } else { min(length.ceil_div(2), @frames.size) }
  }

  kept_any
}

// Tries an edit on each stretch of this length, and returns whether it kept any.
fn Shrinker.try_everywhere(edit self, kind: Edit, length: Size) -> Bool {
  proved require 1 <= length <= 1 << 48

  var kept_any = false, start = 0, known = Forecast()
  while @budget > 0 {
    invariant @layout.leaves_out_any()
      or start >= @frames.size
      or known.is_for(@layout, @frames[..start])

    starts = next_starts(@frames, start, length, kind)
    if starts.is_empty() { break }

    known.follow(@layout, @frames[..starts[0]])
    if @try_until_kept(kind, starts, length, known) is some(kept_at) {
      @cut_tail()
      (kept_any, start) = (true, kept_at)
    } else {
      start = starts[starts.size - 1] + length
    }
  }

  kept_any
}

// Tries an edit on these stretches in turn, and returns the start of the first one that it keeps.
fn Shrinker.try_until_kept(
  edit self,
  kind: Edit,
  starts: [Size],
  length: Size,
  known: Forecast,
) -> Size? {
  proved require are_stretches(@frames, starts, length),
    has_reached(known, @layout, @frames[..starts[0]])
  claim match result {
    some(start) => starts[0] <= start <= @frames.size and @frames[..start] == (old @frames)[..start]
    none => @frames == old @frames
  }

  claim result is none or @budget >= -largest_cost

  screening = @screen(kind, starts, length, known)
  for lane, start in starts {
    invariant @frames == old @frames and @layout == old @layout

    if @budget <= 0 { break }

    end = min(start + length, @frames.size)
    price = @meter.cost_after(@frames, start, end, kind)
    @budget -= price
    if screening is some(found) and (found.overflows >> lane) & 1 == 0 { continue }

    candidate = edited(@frames, start, end, kind)
    prove candidate[..starts[0]] == @frames[..starts[0]]
    proof if screening is some(found) and not @layout.leaves_out_any() {
      screening_gives_a_head_start(
        @layout,
        @frames,
        candidate,
        start,
        length,
        kind,
        starts[0],
        found.safe_frames,
      )
    }

    head_start = match screening {
      some(found) => Forecast.after(candidate[..found.safe_frames], found.state_in(lane))
      none => known
    }

    if @keep_if_failing(candidate, head_start) {
      @meter.whole = price
      return start
    }
  }

  none
}

// A field that's too narrow can only go wrong if the straight run overflows it, but there's no such
// test for one that's left out. Returns none if every edit has to be tried.
fn Shrinker.screen(self, kind: Edit, starts: [Size], length: Size, known: Forecast) -> Screening? {
  proved require are_stretches(@frames, starts, length),
    has_reached(known, @layout, @frames[..starts[0]])
  spec effect = effect_on_inputs(kind)
  claim if result is some(found) {
    known.desync is none
      and starts[0] <= found.safe_frames <= @frames.size
      and (kind is not :drop or found.safe_frames <= max(starts[0], @frames.size - length))
  }

  claim if result is some(found) and not @layout.leaves_out_any() {
    every lane, start in starts {
      found.state_in(lane)
          == screen.changed_state(@frames, start, length, effect, found.safe_frames)
        and screen.stays_narrow(
          @layout,
          @frames,
          start,
          length,
          effect,
          starts[0],
          found.safe_frames,
        )
    }
  }

  field = @desync.field
  if @layout.saved_width(field) == 0 or known.desync is not none or starts.size < fewest_to_screen {
    return none
  }

  screen.screen(@layout, field, @frames, known.straight, starts, length, effect_on_inputs(kind))
}

fn effect_on_inputs(kind: Edit) -> screen.Effect {
  var kept = [u8.max_value(); player_count]
  match kind {
    :drop => return :drop
    :let_go(player) => kept[player] = 0
    :release_dash(player) => kept[player] = ~dash_bit
    :stand_still(player) => kept[player] = dash_bit
    :arrive_on_time | :shorten_delay(_) => {}
  }

  :keep(kept)
}

// Ends the match with the frame that goes wrong if it can, and otherwise soon after it.
fn Shrinker.cut_tail(edit self) {
  proved require @budget >= -2 * largest_cost
  claim @frames.is_prefix_of(old @frames) and @budget >= old @budget - largest_cost
  claim @frames.size <= frames_that_matter(old @frames, old @desync.frame)

  size = frames_that_matter(@frames, @desync.frame)
  if size < @frames.size {
    proof compare.fails_without_its_tail(@layout, @frames, @desync, size)
    @frames.truncate(size)
    @meter = Meter(@frames)
  }

  if @desync.frame + 1 < @frames.size { @attempt(copy @frames[..@desync.frame + 1]) }
}

// Returns how many frames have been played by the last rewind that reaches this one. A field that's
// left out can bring a value back from any of them, and no later frame makes a difference.
fn frames_that_matter(frames: [Frame], frame: Size) -> Size {
  claim result <= frames.size
  claim result == frames.size or timeline.is_settled_by(frames, frame, result)
  claim every lag in 1..=runs.max_delay {
    if has_no_delay_over(frames, lag) { result <= frame + lag }
  }

  if frame >= frames.size { return frames.size }

  var end = frame + 1
  for at in 0..frame + 1 { end = max(end, at + frames[at].longest_delay()) }
  min(end, frames.size)
}

fn Shrinker.attempt(edit self, take candidate: List<Frame>) {
  proved require candidate.size <= @frames.size
  proved require @budget >= -2 * largest_cost
  claim @frames == candidate or @frames == old @frames
  claim @budget >= old @budget - largest_cost

  meter = Meter(candidate)
  @budget -= meter.whole
  if @keep_if_failing(candidate, Forecast()) { @meter = meter }
}

// Keeps the candidate if it fails in the same field. Nothing else changes the frames.
fn Shrinker.keep_if_failing(edit self, take candidate: List<Frame>, known: Forecast) -> Bool {
  proved require candidate.size <= @frames.size
  proved require @layout.leaves_out_any() or known.is_for(@layout, candidate)
  claim @frames == if result { candidate } else { old @frames }

  found = forecast.first_desync(@layout, candidate, known) else return false
  if found.field != @desync.field { return false }

  @frames = candidate
  @desync = found
  true
}

// How many frames the two runs of a match play between them.
fn cost(frames: [Frame]) -> Int { 2 * (frames.size + 1) + runs.effort(frames).replayed_frames }

// The claim on `main` allows a panic here.
fn as_cost(frame_count: Int) -> Size {
  Size.of(frame_count) else panic("a cost is a count of the frames in one match's runs")
}

// Works out the cost of each edit of one match from the frames around the edit. No edit makes a
// delay longer, so only the whole match's cost has to change when one is kept.
type Meter { whole: Size, longest_delay: u8 }

fn Meter.new(frames: [Frame]) -> Meter {
  var longest_delay: u8 = 0
  for frame in frames { longest_delay = max(longest_delay, frame.longest_delay()) }
  Meter { whole: as_cost(cost(frames)), longest_delay }
}

// Frames that are further apart than the longest delay never share a rewind.
fn Meter.cost_after(self, frames: [Frame], start: Size, end: Size, kind: Edit) -> Size {
  require start <= end <= frames.size

  from = max(start - @longest_delay, 0)
  near = frames[from..min(end + @longest_delay, frames.size)]
  as_cost(@whole - cost(near) + cost(edited(near, start - from, end - from, kind)))
}

// Returns the starts of the next stretches that are worth trying, up to one for each lane.
fn next_starts(frames: [Frame], from: Size, length: Size, kind: Edit) -> List<Size> {
  claim result.is_empty()
    or length == 0
    or (are_stretches(frames, result, length) and from <= result[0])

  var starts = List<Size>(), start = from
  while start < frames.size and starts.size < lane_count {
    invariant start >= from and starts.size <= lane_count and screen.are_apart(starts, length)

    end = min(start + length, frames.size)
    if is_worth_trying(frames, start, end, kind) { starts.push(start) }
    start = end
  }

  starts
}

// Rules out an edit that changes nothing, and a drop that comes to the same as the one before it.
fn is_worth_trying(frames: [Frame], start: Size, end: Size, kind: Edit) -> Bool {
  require start <= end <= frames.size

  stretch = frames[start..end]
  match kind {
    :drop => frames.slice(start - stretch.size, start) != stretch
    :let_go(player) => stretch.any(frame => frame.inputs[player] != Input())
    :arrive_on_time => stretch.any(frame => frame.longest_delay() > 0)
    :release_dash(player) => stretch.any(frame => frame.inputs[player].dash)
    :stand_still(player) => stretch.any(frame => frame.inputs[player].walk is not none)
    :shorten_delay(player) => stretch.any(frame => frame.delays[player] > 0)
  }
}

fn edited(frames: [Frame], start: Size, end: Size, kind: Edit) -> List<Frame> {
  require start <= end <= frames.size
  claim is_edit(result, frames, start, end, kind)

  frames[..start] + simplified_stretch(frames[start..end], kind) + frames[end..]
}

fn simplified_stretch(stretch: [Frame], kind: Edit) -> List<Frame> {
  claim result.size == if kind is :drop { 0 } else { stretch.size }
  claim every at, frame in result { simplified(stretch[at], kind) == frame }

  stretch.filter_map(frame => simplified(frame, kind))
}

// Returns none if the frame is dropped.
fn simplified(frame: Frame, kind: Edit) -> Frame? {
  var simpler = frame
  match kind {
    :drop => return none
    :let_go(player) => simpler.inputs[player] = Input()
    :arrive_on_time => simpler.delays = [0; player_count]
    :release_dash(player) => simpler.inputs[player] = Input(frame.inputs[player].walk)
    :stand_still(player) => simpler.inputs[player] = Input(dash: frame.inputs[player].dash)
    :shorten_delay(player) => simpler.delays[player] /= 2
  }

  simpler
}
