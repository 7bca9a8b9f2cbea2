import random
import ../array
import ../helpers { full_layout }
import ./helpers as wide_helpers { any_words, rows_of }
import ../state
import ./rows { lane_count }

const capacity = 5

// Returns a mask of the lanes that go back to this frame, or further.
fn reaching(firsts: [Int], frame: Int) -> Row {
  array.filled_by(lane => if firsts[lane] <= frame { 255 } else { 0 })
}

// The full layout's snapshots are the states themselves.
test "each lane's history agrees with a list of whole snapshots" (seed: Int) {
  var rng = random.new(seed)
  var models: List<List<state.Words>> = List.filled_by(lane_count, _ => [any_words(edit rng)])
  packer = Packer(full_layout())
  var history = History(packer, rows_of(models.map(model => model[0])), capacity)
  for tick in 0..3 * capacity {
    oldest = max(tick - capacity, 0)
    firsts = List.filled_by(lane_count, _ => rng.between(oldest, tick))
    history.rewind(oldest, tick, tick, array.filled_by(lane => u8(tick - firsts[lane])))
    for lane, first in firsts {
      models[lane].truncate(first + 1)
      expect rows.words_in(history.newest, lane) == models[lane][first]
    }

    for frame in oldest..=tick {
      for lane, first in firsts {
        if first <= frame { models[lane].push(any_words(edit rng)) }
      }

      games = rows_of(models.map(model => model[model.size - 1]))
      history.push(packer, games, frame, reaching(firsts, frame))
    }
  }
}
