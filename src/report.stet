// The words of the reports.
import ./compare { Desync }
import ./fit { Fit }
import ./hunt { Plan }
import ./layout { Layout }
import ./runs { Effort }
import ./shrink { Reproduction }
import ./state { Field }

// Wider fields are patterns of bits, which say nothing in decimal.
const widest_number = 16

pub fn desync(found: Desync, layout: Layout) -> Text {
  field = found.field
  (straight, rewound) = (found.straight.get(field), found.rewound.get(field))
  marks = (straight ^ rewound).to_radix(2, field.width()).replace("0", " ").replace("1", "^")
  """
    Desync at frame {found.frame} in {field.label()}, {how_saved(field, layout)}.
      straight  {value(straight, field)}
      rewound   {value(rewound, field)}
                {marks.trim_end()}

    """
}

fn how_saved(field: Field, layout: Layout) -> Text {
  width = layout.saved_width(field)
  if width == 0 {
    "which isn't saved"
  } else {
    "which has {width} of its {field.width()} bits saved"
  }
}

fn value(number: u64, field: Field) -> Text {
  bits = number.to_radix(2, field.width())
  if field.width() <= widest_number { "{bits} = {number}" } else { bits }
}

pub fn clean_replay(frame_count: Size, effort: Effort, layout: Layout) -> Text {
  no_desync(counted(frame_count, "frame"), effort, layout)
}

pub fn failed_hunt(plan: Plan, match_number: Int, found: Desync, layout: Layout) -> Text {
  "Match {match_number} of seed {plan.seed} went wrong.\n{desync(found, layout)}"
}

pub fn reproduction(shrunk: Reproduction, original_size: Size) -> Text {
  sizes = "from {counted(original_size, "frame")} to {shrunk.frames.size.with_commas()}"
  place = "at frame {shrunk.desync.frame} in {shrunk.desync.field.label()}"
  advice = if shrunk.is_minimal { "" } else { "A larger --shrink-work might make it simpler.\n" }
  "Shrunk {sizes}, which fails {place}.\n{advice}"
}

pub fn clean_hunt(plan: Plan, effort: Effort, layout: Layout) -> Text {
  no_desync(matches(plan), effort, layout)
}

fn no_desync(played: Str, effort: Effort, layout: Layout) -> Text {
  "No desync in {played}, with {counted(effort.rewinds, "rewind")}.\n{risks(layout)}"
}

pub fn fit(plan: Plan, original: Layout, fitted: Fit) -> Text {
  var text = ""
  for change in fitted.changes {
    text.add("{change.field.label()} {change.before} -> {change.after}: needs {change.need}.")
    if change.failure is some(place) {
      text.add(
        " With {change.need - 1}, match {place.match_number} goes wrong at frame {place.frame}."
      )
    }

    text.add("\n")
  }

  (before, after) = (original.packed_bits, fitted.layout.packed_bits)
  text.add("Bits {before} -> {after}, words {before.ceil_div(64)} -> {after.ceil_div(64)}.\n")
  text.add("The fitted layout has no desync in {matches(plan)}.\n{risks(fitted.layout)}")
  text
}

fn matches(plan: Plan) -> Text {
  "{counted(plan.matches, "match", "es")} of {counted(plan.frames, "frame")}"
}

// A pass doesn't show that a layout is safe, so this lists what it still doesn't save.
fn risks(layout: Layout) -> Text {
  not_in_full = state.fields.filter(field => layout.saved_width(field) < field.width())
  if not_in_full.is_empty() { return "" }

  var text = "More or longer matches might still find one in:\n"
  for field in not_in_full { text.add("  {field.label()}, {how_saved(field, layout)}\n") }
  text
}

pub fn speed(effort: Effort, elapsed: Duration) -> Text {
  work = "{counted(effort.rewinds, "rewind")} replayed {counted(effort.replayed_frames, "frame")}"
  if elapsed.micros() <= 0 { return "{work}." }
  rate = effort.rewinds.mul_div(1_000_000, elapsed.micros(), :down) else return "{work}."
  "{work} in {elapsed.float_seconds().to_fixed(3)} s ({counted(rate, "rewind")} a second)."
}

fn counted(count: Int, noun: Str, plural_ending: Str = "s") -> Text {
  "{count.with_commas()} {noun}{if count == 1 { "" } else { plural_ending }}"
}
