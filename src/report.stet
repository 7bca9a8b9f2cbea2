// The words of the reports.
import ./compare { Desync }
import ./layout { Layout }
import ./runs { Effort }
import ./state { Field }

// Wider fields are patterns of bits, which say nothing in decimal.
const widest_number = 16

pub fn desync(found: Desync, layout: Layout) -> Text {
  field = found.field
  (straight, rewound) = (found.straight.get(field), found.rewound.get(field))
  marks = (straight ^ rewound).to_radix(2, field.width()).replace("0", " ").replace("1", "^")
  """
    Desync at frame {found.frame} in {field.label()}, {how_saved(field, layout)}.
      straight  {value(straight, field)}
      rewound   {value(rewound, field)}
                {marks.trim_end()}

    """
}

fn how_saved(field: Field, layout: Layout) -> Text {
  width = layout.saved_width(field)
  if width == 0 {
    "which isn't saved"
  } else {
    "which has {width} of its {field.width()} bits saved"
  }
}

fn value(number: u64, field: Field) -> Text {
  bits = number.to_radix(2, field.width())
  if field.width() <= widest_number { "{bits} = {number}" } else { bits }
}

pub fn clean_replay(frame_count: Size, effort: Effort) -> Text {
  "No desync in {counted(frame_count, "frame")}, with {counted(effort.rewinds, "rewind")}.\n"
}

fn counted(count: Int, noun: Str, plural_ending: Str = "s") -> Text {
  "{count.with_commas()} {noun}{if count == 1 { "" } else { plural_ending }}"
}
