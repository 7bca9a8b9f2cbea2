// Finds where the two runs of a match part.
import ./layout { Layout }
import ./runs { Effort, Frame }
import ./state { Bit, Field, State }
import ./timeline

// The first frame at which the runs differ, their states then, and the first bit that differs.
pub data Desync { frame: Size, bit: Bit, field: Field, straight: State, rewound: State }

pub data Verdict { desync: Desync?, effort: Effort }

pub spec fn is_first_desync(found: Desync, straight: [State], rewound: [State]) -> Bool {
  found.frame < straight.size
    and found.frame < rewound.size
    and (every earlier in 0..found.frame { straight[earlier] == rewound[earlier] })
    and found.straight == straight[found.frame]
    and found.rewound == rewound[found.frame]
    and is_first_bit(found)
}

// The same of a match's two runs as timeline.stet gives them, where none says that they never part.
pub spec fn is_verdict(layout: Layout, frames: [Frame], desync: Desync?) -> Bool {
  found = desync else return timeline.is_clean(layout, frames)
  found.frame <= frames.size
    and timeline.agree_until(layout, frames, found.frame)
    and found.straight == timeline.straight_after(frames[..found.frame])
    and found.rewound == timeline.rewound(layout, frames, found.frame)
    and is_first_bit(found)
}

pub spec fn is_first_bit(found: Desync) -> Bool {
  found.field.has(found.bit)
    and found.straight.has(found.bit) != found.rewound.has(found.bit)
    and every lower in 0..found.bit { found.straight.has(lower) == found.rewound.has(lower) }
}

// A match has only one verdict, so whatever gives it agrees with `check`.
pub proof fn check_agrees(layout: Layout, frames: [Frame], desync: Desync?) {
  require is_verdict(layout, frames, desync)
  claim if check(layout, frames) returns verdict { verdict.desync == desync }
}

// Whatever gives the verdict never blames a bit that the layout saves.
pub proof fn blames_no_saved_bit(layout: Layout, frames: [Frame], found: Desync) {
  require is_verdict(layout, frames, found)
  claim not layout.saves(found.bit)

  spec (at, ticks) = (found.frame, frames.size + runs.max_delay)
  timeline.saved_bits_follow(layout, frames, at, ticks)
  if at > 0 {
    prove timeline.rewound(layout, frames, at - 1) == timeline.straight_after(frames[..at - 1])
  }
}

// A match that fails has frames and a late input, so `replay` never refuses a reproduction.
pub proof fn fails_only_with_a_rewind(layout: Layout, frames: [Frame], found: Desync) {
  require is_verdict(layout, frames, found)
  claim frames.size > 0 and timeline.forces_a_rewind(frames)

  if not timeline.forces_a_rewind(frames) {
    timeline.only_rewinds_go_wrong(layout, frames, found.frame, frames.size + runs.max_delay)
  }
}

// A match fails in just the same way if it ends once the frame that goes wrong is settled.
pub proof fn fails_without_its_tail(layout: Layout, frames: [Frame], found: Desync, size: Size) {
  require is_verdict(layout, frames, found)
  require size <= frames.size, timeline.is_settled_by(frames, found.frame, size)
  claim is_verdict(layout, frames[..size], found)

  prove every at in 0..=found.frame {
    timeline.rewound(layout, frames[..size], at) == timeline.rewound(layout, frames, at)
  } by {
    timeline.settled_frames_ignore_the_tail(layout, frames, size, at)
  }
}

pub fn check(layout: Layout, frames: [Frame]) -> Verdict {
  claim match result.desync {
    some(found) =>
      is_first_desync(found, runs.straight(frames), runs.with_rewinds(layout, frames).states)
    none => runs.straight(frames) == runs.with_rewinds(layout, frames).states
  }

  claim is_verdict(layout, frames, result.desync)
  claim never panics
  claim terminates

  // No field is blamed for a bit that was saved, so a layout that saves them all always passes.
  claim if result.desync is some(found) { not layout.saves(found.bit) }
  claim if every bit: Bit { layout.saves(bit) } { result.desync is none }

  run = runs.with_rewinds(layout, frames)
  Verdict { desync: first_desync(runs.straight(frames), run.states), effort: run.effort }
}

fn first_desync(straight: [State], rewound: [State]) -> Desync? {
  require straight.size == rewound.size
  claim match result {
    some(found) => is_first_desync(found, straight, rewound)
    none => straight == rewound
  }

  for frame in 0..straight.size {
    if straight[frame].first_difference(rewound[frame]) is some(bit) {
      field = Field.holding(bit)
      return Desync { frame, bit, field, straight: straight[frame], rewound: rewound[frame] }
    }
  }

  none
}
