import ../bots as plain_bots
import ../runs as plain_runs
import ../state { Field }

type Length = Int where 1 <= it <= 9

test "a lane overflows just when its own match does" (seed: Int, length: Length, gap: Length) {
  (field, width) = each((Field.sweeper(1, :score), 3), (:sweeper(1, :load), 3), (:world(:clock), 7))
  change = each(Change.drop, :keep([255, game.dash_bit, 255, 255]))
  frames = plain_bots.make_match(seed, 1, 134, 1)
  starts = List
    .filled_by(lane_count, lane => Size(gap + lane * (length + gap / 8)))
    .filter(start => start < frames.size)

  var watched = State { words: [0; 4] }
  watched.set(field, field.largest() >> width << width)
  from = plain_runs.straight(frames)[gap]
  found = overflows(frames, from, starts, length, change, watched.words)
  for lane, start in starts {
    var edited = copy frames
    end = min(start + length, frames.size)
    for edit frame in edited[start..end] { frame.inputs[1].walk = none }
    if change is :drop { edited.remove_range(start, end) }

    played = plain_runs.straight(edited)[gap..edited.size]
    expect ((found >> lane) & 1 == 1) == played.any(state => state.get(field) >> width != 0)
  }
}
