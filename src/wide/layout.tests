import random
import ../helpers { layout_of, shuffled_entries }
import ../state { Field, State }
import ./helpers as wide_helpers { any_mask, any_words, rows_of }

test "each lane packs and restores as the plain layout does" (seed: Int, cuts: List<(Field, u8)>) {
  var rng = random.new(seed)
  layout = layout_of(shuffled_entries(seed, cuts))
  saved = List.filled_by(lane_count, _ => any_words(edit rng))
  live = List.filled_by(lane_count, _ => any_words(edit rng))
  loading = any_mask(edit rng)

  (packer, games) = (Packer(layout), rows_of(saved))
  snapshots = packer.snapshots(games)
  var restored = rows_of(live)
  packer.restore(snapshots, edit restored, loading)
  for lane in 0..lane_count {
    snapshot = layout.pack(State { words: saved[lane] })
    expect rows.words_in(snapshots, lane) == snapshot.words

    loaded = layout.restore(snapshot, State { words: live[lane] }).words
    expect rows.words_in(restored, lane) == if loading[lane] == 0 { live[lane] } else { loaded }
  }
}
