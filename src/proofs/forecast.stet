// Why a forecast is what the rewinds would find.
part of forecast

// The tick by which all of these frames' inputs have come.
spec fn last_arrival_in(frames: [Frame]) -> Int {
  claim result >= max(frames.size - 1, 0)
  claim every at, frame in frames { at + frame.longest_delay() <= result }
  claim frames.is_empty() or any at, frame in frames { at + frame.longest_delay() == result }

  last = frames.last() else return 0
  max(last_arrival_in(frames[..frames.size - 1]), frames.size - 1 + last.longest_delay())
}

// Whether the last rewind to pass the frame that comes after `before` stops at it.
spec fn is_restored_last(before: [Frame], frame: Frame) -> Bool {
  before.size + frame.longest_delay() > max(last_arrival_in(before), before.size)
}

spec fn goes_wrong(layout: Layout, before: [Frame], frame: Frame) -> Bool {
  is_restored_last(before, frame) and not layout.survives(straight_after(before))
}

// Whether the forecast for these frames is that nothing goes wrong.
pub spec fn is_all_clear(layout: Layout, frames: [Frame]) -> Bool {
  last = frames.last() else return true
  before = frames[..frames.size - 1]
  is_all_clear(layout, before) and not goes_wrong(layout, before, last)
}

// Whether the forecast is this desync, which is in the last of these frames.
spec fn ends_in(layout: Layout, frames: [Frame], found: Desync) -> Bool {
  frames.size == found.frame + 1
    and is_all_clear(layout, frames[..found.frame])
    and is_restored_last(frames[..found.frame], frames[found.frame])
    and found.straight == straight_after(frames[..found.frame])
    and found.rewound == layout.restored(found.straight, found.straight)
    and compare.is_first_bit(found)
}

// A frame that's restored last has lost the bits that a restore clears.
proof fn ends_restored(layout: Layout, frames: [Frame], at: Size) {
  require not layout.leaves_out_any(), at < frames.size, is_restored_last(frames[..at], frames[at])
  claim every bit: Bit {
    if not layout.saves(bit) { not timeline.rewound(layout, frames, at).has(bit) }
  }

  spec tick = at + frames[at].longest_delay()

  prove first_to_play(frames, tick) == at
  timeline.stays_settled(layout, frames, at, tick + 1, frames.size + runs.max_delay)
}

// Any other frame is left as the one before it led to.
proof fn ends_replayed(layout: Layout, frames: [Frame], at: Size) {
  require at <= frames.size, at == frames.size or not is_restored_last(frames[..at], frames[at])
  claim timeline.rewound(layout, frames, at)
    == if at == 0 {
      game.start()
    } else {
      game.step(timeline.rewound(layout, frames, at - 1), frames[at - 1].inputs)
    }

  if at == 0 {
    timeline.stays_settled(layout, frames, 0, 0, frames.size + runs.max_delay)
  } else {
    spec tick = last_arrival_in(frames[..at])

    prove tick == at - 1 or any earlier in 0..at { arrives(frames, earlier, tick) }
    timeline.stays_settled(layout, frames, at, tick + 1, frames.size + runs.max_delay)
    timeline.stays_settled(layout, frames, at - 1, tick + 1, frames.size + runs.max_delay)
  }
}

// If the runs have been the same so far, this is what the rewinds leave in the next frame.
proof fn next_state(layout: Layout, frames: [Frame], at: Size) {
  require not layout.leaves_out_any(), at <= frames.size
  require at == 0 or timeline.rewound(layout, frames, at - 1) == straight_after(frames[..at - 1])

  spec straight = straight_after(frames[..at])

  require layout.sees_as_same(timeline.rewound(layout, frames, at), straight)

  claim timeline.rewound(layout, frames, at)
    == if at < frames.size and is_restored_last(frames[..at], frames[at]) {
      layout.restored(straight, straight)
    } else {
      straight
    }

  if at < frames.size and is_restored_last(frames[..at], frames[at]) {
    ends_restored(layout, frames, at)
    state.bits_decide(timeline.rewound(layout, frames, at), layout.restored(straight, straight))
  } else {
    ends_replayed(layout, frames, at)
  }
}

// The runs are the same for as long as the forecast is clear, and then it gives the next state.
proof fn agree_while_clear(layout: Layout, frames: [Frame], at: Size) {
  require not layout.leaves_out_any(), at <= frames.size, is_all_clear(layout, frames[..at])
  decreases at

  spec straight = straight_after(frames[..at])
  claim timeline.agree_until(layout, frames, at)
  claim timeline.rewound(layout, frames, at)
    == if at < frames.size and is_restored_last(frames[..at], frames[at]) {
      layout.restored(straight, straight)
    } else {
      straight
    }

  if at > 0 {
    agree_while_clear(layout, frames, at - 1)
    prove timeline.rewound(layout, frames, at - 1) == straight_after(frames[..at - 1])
  }

  prove if at > 0 {
    known_inputs(frames, at - 1, frames.size + runs.max_delay - 1) == frames[at - 1].inputs
  }

  timeline.saved_bits_follow(layout, frames, at, frames.size + runs.max_delay)
  next_state(layout, frames, at)
}

proof fn gives_the_verdict(layout: Layout, frames: [Frame], forecast: Forecast) {
  require not layout.leaves_out_any(), forecast.is_for(layout, frames)
  require forecast.desync is not none or forecast.frame == frames.size
  claim compare.is_verdict(layout, frames, forecast.desync)

  if forecast.desync is some(found) {
    agree_while_clear(layout, frames, found.frame)
  } else {
    agree_while_clear(layout, frames, frames.size)
  }
}

// A forecast stays clear through frames whose states a restore wouldn't harm.
pub proof fn stays_clear(layout: Layout, frames: [Frame], from: Int, to: Int) {
  require 0 <= from <= to <= frames.size, is_all_clear(layout, frames[..from])
  require every at in from..to { layout.survives(straight_after(frames[..at])) }
  decreases to - from
  claim is_all_clear(layout, frames[..to])

  if from < to { stays_clear(layout, frames, from, to - 1) }
}

// Whether this bit is set in some frame that's restored last.
pub spec fn needs_bit(frames: [Frame], bit: Bit) -> Bool {
  last = frames.last() else return false
  before = frames[..frames.size - 1]
  needs_bit(before, bit) or (is_restored_last(before, last) and straight_after(before).has(bit))
}

spec fn saves_all_needed(layout: Layout, frames: [Frame]) -> Bool {
  every bit: Bit {
    if needs_bit(frames, bit) { layout.saves(bit) }
  }
}

proof fn clear_if_saved(layout: Layout, frames: [Frame]) {
  require not layout.leaves_out_any()
  decreases frames.size
  claim is_all_clear(layout, frames) == saves_all_needed(layout, frames)

  if frames.size > 0 {
    spec before = frames[..frames.size - 1]
    spec straight = straight_after(before)
    clear_if_saved(layout, before)
    state.bits_decide(layout.restored(straight, straight), straight)
    prove every bit: Bit {
      needs_bit(frames, bit)
        == (needs_bit(before, bit)
          or (is_restored_last(before, frames[frames.size - 1]) and straight.has(bit)))
    }
  }
}

proof fn clear_while_agreeing(layout: Layout, frames: [Frame], at: Size) {
  require not layout.leaves_out_any(), at <= frames.size, timeline.is_clean(layout, frames)
  decreases at
  claim is_all_clear(layout, frames[..at])

  if at > 0 {
    clear_while_agreeing(layout, frames, at - 1)
    agree_while_clear(layout, frames, at - 1)
  }
}

// A layout that leaves no field out passes a match just if it saves each bit that the match needs.
pub proof fn needed_bits_decide(layout: Layout, frames: [Frame]) {
  require not layout.leaves_out_any()
  claim timeline.is_clean(layout, frames) == every bit: Bit {
    if needs_bit(frames, bit) { layout.saves(bit) }
  }

  clear_if_saved(layout, frames)
  if is_all_clear(layout, frames) { agree_while_clear(layout, frames, frames.size) }
  if timeline.is_clean(layout, frames) { clear_while_agreeing(layout, frames, frames.size) }
}
