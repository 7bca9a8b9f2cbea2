import ../bots as plain_bots
import ../game as plain
import ../helpers { layout_of, shuffled_entries }
import ../runs as plain_runs

type Length = Int where 1 <= it <= 9

test "a lane overflows just when its own match does" (seed: Int, length: Length, gap: Length) {
  (field, width) = each((Field.sweeper(1, :score), 3), (:sweeper(1, :load), 3), (:world(:clock), 7))
  effect = each(Effect.drop, :keep([255, game.dash_bit, 255, 255]))
  frames = plain_bots.make_match(seed, 1, 134, 1)
  starts = List
    .filled_by(lane_count, lane => Size(gap + lane * (length + gap / 8)))
    .filter(start => start < frames.size)

  // Another field overflows too, which mustn't count against this one.
  cuts = [(field, u8(width)), (:sweeper(2, :score), 4)]
  layout = layout_of(shuffled_entries(seed, cuts))
  from = plain_runs.straight(frames)[gap]
  found = screen(layout, field, frames, from, starts, length, effect)
  for lane, start in starts {
    var edited = copy frames
    end = min(start + length, frames.size)
    for edit frame in edited[start..end] {
      frame.inputs[1] = plain.Input(dash: frame.inputs[1].dash)
    }

    if effect is :drop { edited.remove_range(start, end) }

    states = plain_runs.straight(edited)
    overflows = states[gap..edited.size].any(state => state.get(field) >> width != 0)
    expect ((found.overflows >> lane) & 1 == 1) == overflows
    expect found.state_in(lane) == states[found.safe_frames]
    expect states[gap..found.safe_frames].all(
      state => cuts.all(((cut, bits)) => state.get(cut) >> bits == 0)
    )
  }
}
