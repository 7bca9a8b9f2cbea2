// Why a forecast can take an edited match up from where the lanes left it.
part of shrink

spec fn are_stretches(frames: [Frame], starts: [Size], length: Int) -> Bool {
  length >= 1
    and 1 <= starts.size <= lane_count
    and screen.are_apart(starts, length)
    and every start in starts { start < frames.size }
}

// Whether a forecast has followed all of these frames, where the layout allows forecasts.
spec fn has_reached(known: Forecast, layout: Layout, frames: [Frame]) -> Bool {
  layout.leaves_out_any()
    or (known.is_for(layout, frames) and (known.desync is not none or known.frame == frames.size))
}

spec fn is_edit(candidate: [Frame], frames: [Frame], start: Int, end: Int, kind: Edit) -> Bool {
  dropped = if kind is :drop { end - start } else { 0 }
  0 <= start <= end <= frames.size
    and candidate.size == frames.size - dropped
    and every at, frame in candidate {
      if at < start {
        frame == frames[at]
      } else if at + dropped >= end {
        frame == frames[at + dropped]
      } else {
        simplified(frames[at], kind) == frame
      }
    }
}

proof fn masks_match_edits(frame: Frame, kind: Edit) {
  claim if effect_on_inputs(kind) is :keep(bits) and simplified(frame, kind) is some(simpler) {
    every player: Player {
      simpler.inputs[player] == screen.masked(frame.inputs[player], bits[player])
    }
  }
}

proof fn lanes_play_the_edit(
  frames: [Frame],
  candidate: [Frame],
  start: Int,
  length: Int,
  kind: Edit,
  at: Int,
) {
  require length >= 1, is_edit(candidate, frames, start, min(start + length, frames.size), kind)
  require 0 <= at <= candidate.size
  decreases at

  spec effect = effect_on_inputs(kind)
  claim screen.changed_state(frames, start, length, effect, at) == straight_after(candidate[..at])

  if at > 0 {
    masks_match_edits(frames[at - 1], kind)
    lanes_play_the_edit(frames, candidate, start, length, kind, at - 1)
  }
}

proof fn screening_gives_a_head_start(
  layout: Layout,
  frames: [Frame],
  candidate: [Frame],
  start: Int,
  length: Int,
  kind: Edit,
  first: Int,
  safe: Int,
) {
  spec effect = effect_on_inputs(kind)

  require length >= 1, is_edit(candidate, frames, start, min(start + length, frames.size), kind)
  require 0 <= first <= safe <= candidate.size, forecast.is_all_clear(layout, candidate[..first])
  require screen.stays_narrow(layout, frames, start, length, effect, first, safe)

  claim screen.changed_state(frames, start, length, effect, safe)
    == straight_after(candidate[..safe])
  claim forecast.is_all_clear(layout, candidate[..safe])

  prove every at in 0..=safe {
    screen.changed_state(frames, start, length, effect, at) == straight_after(candidate[..at])
  } by {
    lanes_play_the_edit(frames, candidate, start, length, kind, at)
  }

  // No state up to there has a bit that a restore clears.
  forecast.stays_clear(layout, candidate, first, safe)
}
