import ./helpers { Entry, layout_of, layout_with, plain_risks, shuffled_entries }
import ./state { State }

test "a reproduction's line gives its own size, frame and field" (
  found: Desync,
  size: u8,
  is_minimal: Bool,
) {
  shrunk = Reproduction { frames: List.filled(size, runs.Frame {}), desync: found, is_minimal }
  place = "at frame {found.frame} in {found.field.label()}"
  expect reproduction(shrunk, 3600).lines()[0]
    == "Shrunk from 3,600 frames to {size}, which fails {place}."
}

fn is_on(game: State, bit: Int) -> Bool { (game.words[bit / 64] >> (bit % 64)) & 1 == 1 }

// The line for one run's value, worked out a bit at a time.
fn plain_value(game: State, field: Field) -> Text {
  var digits = "", number: i128 = 0
  for bit in reverse field.start()..field.start() + field.width() {
    digits.add(if is_on(game, bit) { "1" } else { "0" })
    number = 2 * number + Int(is_on(game, bit))
  }

  if field is :world(:dust | :rng) { digits } else { "{digits} = {number}" }
}

fn expect_its_bits_shown(found: Desync) {
  Desync { frame, field, straight, rewound, .. } = found
  var marks = ""
  for bit in reverse field.start()..field.start() + field.width() {
    marks.add(if is_on(straight, bit) != is_on(rewound, bit) { "^" } else { " " })
  }

  expected = """
    Desync at frame {frame} in {field.label()}, which isn't saved.
      straight  {plain_value(straight, field)}
      rewound   {plain_value(rewound, field)}
                {marks.trim_end()}

    """
  expect desync(found, Layout.empty()) == expected
}

test "any one bit that differs is marked, whichever run has it set" {
  (bit, word) = (each(0..state.bit_count), each(0, u64.max_value()))
  straight = State { words: [word; state.word_count] }
  var rewound = straight
  rewound.words[bit / 64] ^= 1 << (bit % 64)
  expect_its_bits_shown(Desync { frame: 7, bit, field: Field.holding(bit), straight, rewound })
}

test "both values are shown, and just the bits that differ are marked" (found: Desync) {
  for field in state.fields { expect_its_bits_shown(Desync { ..found, field }) }
}

test "a failed hunt names its match, and describes it as a replay would" (
  plan: Plan,
  number: hunt.MatchCount,
  found: Desync,
) {
  layout = layout_with(found.field, found.field.width() - 1)
  expect failed_hunt(plan, number, found, layout)
    == "Match {number} of seed {plan.seed} went wrong.\n{desync(found, layout)}"
}

fn expect_risks_listed(entries: [Entry]) {
  plan = Plan { seed: 1, matches: 2, frames: 3600, max_delay: 8 }
  expect clean_hunt(plan, Effort { rewinds: 5, replayed_frames: 9 }, layout_of(entries))
    == "No desync in 2 matches of 3,600 frames, with 5 rewinds.\n{plain_risks(entries)}"
}

test "a clean hunt lists just the fields that aren't saved in full" (
  seed: Int,
  cuts: List<(Field, u8)>,
) {
  expect_risks_listed(shuffled_entries(seed, cuts))
}

test "a clean hunt lists any field that isn't saved in full, however many bits it lacks" {
  missing = each(0..=64)
  expect_risks_listed(state.fields.map(field => (field, max(field.width() - missing, 0))))
}
