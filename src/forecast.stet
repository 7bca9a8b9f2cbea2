// Works out where a match goes wrong from its straight run alone, which is far less work than
// rewinding. It's for shrinking, and for describing a desync that a hunt's rewinds have found.
//
// Up to the first desync, each frame is reached in the straight run's state. So it goes wrong just
// when that state has a bit that a restore clears, and the last rewind to pass the frame stops at
// it. This holds only if no field is left out, since those take their values from wrong guesses.
import ./compare { Desync }
import ./game
import ./layout { Layout }
import ./runs { Frame }
import ./state { Field, State, word_count }

// A match that has been followed up to the start of some frame.
pub type Forecast {
  pub readonly frame: Size = 0,
  pub readonly straight: State = game.start(),
  pub readonly desync: Desync? = none,  // Once there is one, the rest stays as it was then.
  last_arrival: Int = 0,                // The tick by which every input so far will have come.
}

pub fn Forecast.new() -> Forecast { Forecast {} }

// Takes a match up at the end of these frames, in which nothing has gone wrong.
pub fn Forecast.after(frames: [Frame], straight: State) -> Forecast {
  var last_arrival = 0
  for at in max(frames.size - runs.max_delay, 0)..frames.size {
    last_arrival = max(last_arrival, at + frames[at].longest_delay())
  }

  Forecast { frame: frames.size, straight, last_arrival }
}

// Returns what `compare.check` would find. `known` has followed some of these frames already.
pub fn first_desync(layout: Layout, frames: [Frame], known: Forecast = Forecast()) -> Desync? {
  tested claim result == compare.check(layout, frames).desync

  if layout.leaves_out_any() { return compare.check(layout, frames).desync }
  var forecast = copy known
  forecast.follow(layout, frames)
  forecast.desync
}

// Goes on to the end of these frames, which begin with those that it has followed so far.
pub fn Forecast.follow(edit self, layout: Layout, frames: [Frame]) {
  if @desync is not none { return }

  cleared = layout.cleared_bits()
  var straight = @straight, last_arrival = @last_arrival
  for at in @frame..frames.size {
    arrival = at + frames[at].longest_delay()
    if arrival > max(last_arrival, at) and have_a_bit_in_common(straight, cleared) {
      @desync = desync_at(at, straight, layout)
      return
    }

    last_arrival = max(last_arrival, arrival)
    straight = game.step(straight, frames[at].inputs)
  }

  (@frame, @straight, @last_arrival) = (frames.size, straight, last_arrival)
}

inline fn have_a_bit_in_common(a: State, b: State) -> Bool {
  var common: u64 = 0
  for index in 0..state.word_count { common |= a.words[index] & b.words[index] }
  common != 0
}

fn desync_at(frame: Size, straight: State, layout: Layout) -> Desync {
  rewound = layout.restore(layout.pack(straight), straight)
  bit = straight.first_difference(rewound) else panic("a bit that isn't saved is cleared")
  Desync { frame, bit, field: Field.holding(bit), straight, rewound }
}
