// Trims a failing match to a short reproduction.
//
// It tries each kind of edit on long stretches of frames and then on shorter ones, and keeps an
// edit only if the match still fails in the same field.
import ./compare { Desync }
import ./game { Input }
import ./layout { Layout }
import ./runs { Frame }
import ./state { Player, player_count }

pub data Reproduction {
  frames: List<Frame>,
  desync: Desync,
  is_minimal: Bool,  // Whether it stopped because no edit worked, and not for lack of budget.
}

// Each of these makes a match simpler or leaves it alone, so a search that keeps them has to end.
type Edit =
  | drop
  | let_go(Player)
  | arrive_on_time
  | release_dash(Player)
  | stand_still(Player)
  | shorten_delay(Player)

const edits: List<Edit> = [Edit.drop]
  + List.filled_by(player_count, player => Edit.let_go(player))
  + [Edit.arrive_on_time]
  + List.filled_by(player_count, player => Edit.release_dash(player))
  + List.filled_by(player_count, player => Edit.stand_still(player))
  + List.filled_by(player_count, player => Edit.shorten_delay(player))

type Shrinker {
  layout: Layout,
  frames: List<Frame>,  // The simplest failing match so far.
  desync: Desync,
  budget: Int,
}
  claim compare.check(@layout, @frames).desync == @desync
  claim every method {
    @layout == old @layout
      and @desync.field == old @desync.field
      and @frames.size <= old @frames.size
  }

// `desync` is how `frames` fails. The budget is about how many frames may be played in all. It's
// not a time, so the result is the same on every machine.
pub fn shrink(
  layout: Layout,
  take frames: List<Frame>,
  desync: Desync,
  budget: Int,
) -> Reproduction {
  proved require compare.check(layout, frames).desync == desync
  claim compare.check(layout, result.frames).desync == result.desync
  claim result.desync.field == desync.field
  claim result.frames.size <= (old frames).size

  var shrinker = Shrinker { layout, frames, desync, budget }
  shrinker.cut_tail()

  // A short rewind at every frame is cheap to play, and catches a bad value as soon as it appears.
  _ = shrinker.attempt(shrinker.frames.map(frame => Frame { ..frame, delays: [1, 0, 0, 0] }))
  shrinker.cut_tail()

  while shrinker.budget > 0 and shrinker.try_every_length() {}
  Reproduction { frames: shrinker.frames, desync: shrinker.desync, is_minimal: shrinker.budget > 0 }
}

// Returns whether it kept any edit. Long stretches go first, since they gain most for their cost.
fn Shrinker.try_every_length(edit self) -> Bool {
  var kept_any = false, length = @frames.size
  while length > 0 {
    for change in edits {
      if @try_everywhere(change, length) { kept_any = true }
    }

    length = if length == 1 { 0 } else { min(length.ceil_div(2), @frames.size) }
  }

  kept_any
}

// Tries an edit on each stretch of this length, and returns whether it kept any.
fn Shrinker.try_everywhere(edit self, change: Edit, length: Size) -> Bool {
  var kept_any = false, start = 0
  while start < @frames.size and @budget > 0 {
    end = min(start + length, @frames.size)
    if is_worth_trying(@frames, start, end, change)
        and @attempt(edited(@frames, start, end, change)) {
      @cut_tail()
      kept_any = true
    } else {
      start = end
    }
  }

  kept_any
}

// Tries to end the match with the frame that goes wrong.
fn Shrinker.cut_tail(edit self) {
  if @desync.frame + 1 < @frames.size { _ = @attempt(copy @frames[..@desync.frame + 1]) }
}

// Keeps the candidate if it fails in the same field. Nothing else changes the frames.
fn Shrinker.attempt(edit self, take candidate: List<Frame>) -> Bool {
  proved require candidate.size <= @frames.size

  verdict = compare.check(@layout, candidate)
  @budget -= 2 * (candidate.size + 1) + verdict.effort.replayed_frames
  found = verdict.desync else return false
  if found.field != @desync.field { return false }

  @frames = candidate
  @desync = found
  true
}

// Rules out an edit that changes nothing, and a drop that comes to the same as the one before it.
fn is_worth_trying(frames: [Frame], start: Size, end: Size, change: Edit) -> Bool {
  stretch = frames[start..end]
  if change is :drop { return frames.slice(start - stretch.size, start) != stretch }
  stretch.any(frame => simplified(frame, change) != frame)
}

fn edited(frames: [Frame], start: Size, end: Size, change: Edit) -> List<Frame> {
  frames[..start]
    + frames[start..end].filter_map(frame => simplified(frame, change))
    + frames[end..]
}

// Returns none if the frame is dropped.
fn simplified(frame: Frame, change: Edit) -> Frame? {
  var simpler = frame
  match change {
    :drop => return none
    :let_go(player) => simpler.inputs[player] = Input {}
    :arrive_on_time => simpler.delays = [0; player_count]
    :release_dash(player) => simpler.inputs[player].dash = false
    :stand_still(player) => simpler.inputs[player].walk = none
    :shorten_delay(player) => simpler.delays[player] /= 2
  }

  simpler
}
