// Finds where the two runs of a match part.
import ./layout { Layout }
import ./runs { Effort, Frame }
import ./state { Field, State }

// The first frame at which the runs differ, their states then, and the first field that differs.
pub data Desync { frame: Size, field: Field, straight: State, rewound: State }

pub data Verdict { desync: Desync?, effort: Effort }

pub fn check(layout: Layout, frames: [Frame]) -> Verdict {
  run = runs.with_rewinds(layout, frames)
  Verdict { desync: first_desync(runs.straight(frames), run.states), effort: run.effort }
}

fn first_desync(straight: [State], rewound: [State]) -> Desync? {
  require straight.size == rewound.size

  for frame in 0..straight.size {
    (expected, actual) = (straight[frame], rewound[frame])
    if expected == actual { continue }
    field = state.fields.first_where(field => expected.get(field) != actual.get(field)) else {
      panic("every bit is in a field")
    }

    return Desync { frame, field, straight: expected, rewound: actual }
  }

  none
}
