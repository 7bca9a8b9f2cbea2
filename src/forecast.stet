// Works out where a match goes wrong from its straight run alone, which is far less work than
// rewinding. It's for shrinking and fitting, and for describing a desync that a hunt has found.
//
// Up to the first desync, each frame is reached in the straight run's state. So it goes wrong just
// when that state has a bit that a restore clears, and the frame is restored last. This holds only
// if no field is left out, since those take their values from wrong guesses.
part proofs/forecast

import ./compare { Desync }
import ./game
import ./layout { Layout }
import ./runs { Frame }
import ./state { Bit, Field, State, word_count }
import ./timeline { arrives, first_to_play, known_inputs, straight_after }

// When the inputs of a match's frames so far will have come.
type Arrivals { last_tick: Int = 0 }

// Whether it has been given just these frames.
spec fn Arrivals.is_for(self, frames: [Frame]) -> Bool {
  max(@last_tick, frames.size) == max(last_arrival_in(frames), frames.size)
}

inline fn Arrivals.add(edit self, at: Size, frame: Frame) {
  @last_tick = max(@last_tick, at + frame.longest_delay())
}

// Whether the next frame is restored last, which means that the last rewind to pass it stops at it.
// That takes an input of its own that's late, and comes after those of every earlier frame, whose
// rewinds would play over it. Only such a frame is left without the bits that a restore clears.
inline fn Arrivals.is_restored_last(self, at: Size, frame: Frame) -> Bool {
  at + frame.longest_delay() > max(@last_tick, at)
}

// A match that has been followed up to the start of some frame.
pub type Forecast {
  pub readonly frame: Size = 0,
  pub readonly straight: State,
  pub readonly desync: Desync? = none,  // Once there is one, the rest stays as it was then.
  arrivals: Arrivals = Arrivals {},
  pub readonly seen: ProofOnly<List<Frame>> = proof_only([]),  // The frames that it has followed.
}

// Whether it has followed some of these frames, or none yet, under this layout.
pub spec fn Forecast.is_for(self, layout: Layout, frames: [Frame]) -> Bool {
  @seen.is_prefix_of(frames) and match @desync {
    some(found) => ends_in(layout, @seen, found)
    none => @frame == @seen.size
      and @straight == straight_after(@seen)
      and @arrivals.is_for(@seen)
      and is_all_clear(layout, @seen)
  }
}

pub fn Forecast.new() -> Forecast {
  claim result.seen.is_empty() and every layout: Layout { result.is_for(layout, []) }

  Forecast { straight: game.start() }
}

// Takes a match up at the end of these frames, in which nothing has gone wrong.
pub fn Forecast.after(frames: [Frame], straight: State) -> Forecast {
  claim every layout: Layout {
    if straight == straight_after(frames) and is_all_clear(layout, frames) {
      result.is_for(layout, frames)
    }
  }

  var arrivals = Arrivals {}
  for at in max(frames.size - runs.max_delay, 0)..frames.size {
    invariant max(arrivals.last_tick, frames.size)
      == max(last_arrival_in(frames[..at]), frames.size)

    arrivals.add(at, frames[at])
  }

  Forecast { frame: frames.size, straight, arrivals, seen: proof_only(frames) }
}

// Returns what `compare.check` would find. `known` has followed some of these frames already.
pub fn first_desync(layout: Layout, frames: [Frame], known: Forecast = Forecast()) -> Desync? {
  proved require layout.leaves_out_any() or known.is_for(layout, frames)
  claim compare.is_verdict(layout, frames, result)
  claim if compare.check(layout, frames) returns verdict { result == verdict.desync }

  if layout.leaves_out_any() { return compare.check(layout, frames).desync }
  var forecast = copy known
  forecast.follow(layout, frames)
  proof gives_the_verdict(layout, frames, forecast)
  forecast.desync
}

// Goes on to the end of these frames, which begin with those that it has followed so far.
pub fn Forecast.follow(edit self, layout: Layout, frames: [Frame]) {
  claim if not layout.leaves_out_any() and (old self).is_for(layout, frames) {
    @is_for(layout, frames) and (@desync is not none or @frame == frames.size)
  }

  if @desync is not none { return }
  spec is_sound = not layout.leaves_out_any() and @is_for(layout, frames)

  cleared = layout.cleared_bits()
  var straight = @straight, arrivals = @arrivals
  for at in @frame..frames.size {
    invariant if is_sound {
      straight == straight_after(frames[..at])
        and arrivals.is_for(frames[..at])
        and is_all_clear(layout, frames[..at])
    }

    prove frames[..at + 1][..at] == frames[..at]
    if arrivals.is_restored_last(at, frames[at]) and have_a_bit_in_common(straight, cleared) {
      @desync = desync_at(at, straight, layout)
      @seen = proof_only(frames[..at + 1])
      return
    }

    arrivals.add(at, frames[at])
    straight = game.step(straight, frames[at].inputs)
  }

  (@frame, @straight, @arrivals) = (frames.size, straight, arrivals)
  @seen = proof_only(frames)
}

// Returns the bits that are set in any frame that's restored last. A layout that leaves no field
// out passes this match just if it saves them all.
pub fn needed_bits(frames: [Frame]) -> State {
  claim every bit: Bit { result.has(bit) == needs_bit(frames, bit) }

  var needed = State { words: [0; word_count] }, straight = game.start(), arrivals = Arrivals {}
  for at, frame in frames {
    invariant straight == straight_after(frames[..at])
    invariant arrivals.is_for(frames[..at])

    // The prover finds this one by itself, but it's what the loop is for.
    invariant every bit: Bit { needed.has(bit) == needs_bit(frames[..at], bit) }

    if arrivals.is_restored_last(at, frame) { needed = needed.union(straight) }
    arrivals.add(at, frame)
    straight = game.step(straight, frame.inputs)
  }

  needed
}

inline fn have_a_bit_in_common(a: State, b: State) -> Bool {
  claim result == a.meets(b)

  var common: u64 = 0
  for index in 0..state.word_count { common |= a.words[index] & b.words[index] }
  common != 0
}

fn desync_at(frame: Size, straight: State, layout: Layout) -> Desync {
  proved require not layout.survives(straight)

  rewound = layout.restore(layout.pack(straight), straight)
  bit = straight.first_difference(rewound) else never
  Desync { frame, bit, field: Field.holding(bit), straight, rewound }
}
