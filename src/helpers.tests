// Ways to make layouts, which several modules' tests share.
import random
import ./layout { Layout }
import ./state { Field }

// A field, and how many of its bits are saved.
pub type Entry = (Field, Int)

// Lists every field in a random order, at full width apart from those in `cuts`.
pub fn shuffled_entries(seed: Int, cuts: [(Field, u8)]) -> List<Entry> {
  var entries = state.fields.map(field => {
    cut = cuts.first_where(cut => cut.0 == field)
    (field, if cut is some((_, bits)) { Int(bits) % field.width() } else { field.width() })
  })

  var rng = random.new(seed)
  rng.shuffle(edit entries)
  entries
}

pub fn layout_of(entries: [Entry]) -> Layout {
  var made = Layout.empty()
  for (field, width) in entries {
    if width > 0 { made.add(field, width) }
  }

  made
}

pub fn full_layout() -> Layout { layout_of(state.fields.map(field => (field, field.width()))) }

// Returns the full layout, with one field cut down to `width` bits, which may be 0.
pub fn layout_with(cut: Field, width: Int) -> Layout {
  layout_of(state.fields.map(field => (field, if field == cut { width } else { field.width() })))
}

// What a save and a load should come to, worked out a field at a time with no packing.
pub fn plain_restore(entries: [Entry], saved: state.State, live: state.State) -> state.State {
  var restored = live
  for (field, width) in entries {
    if width > 0 {
      restored.set(field, u64(i128(saved.get(field)) % (i128(1) << width)))
    }
  }

  restored
}

// What has to end any report of a pass. The fields come in the order that `desync layout` prints,
// whatever the entries' order.
pub fn plain_risks(entries: [Entry]) -> Text {
  var listed = ""
  for field in state.fields {
    width = entries.first_where(entry => entry.0 == field)?.1 else 0
    if width == 0 {
      listed.add("  {field.label()}, which isn't saved\n")
    } else if width != field.width() {
      listed.add("  {field.label()}, which has {width} of its {field.width()} bits saved\n")
    }
  }

  if listed == "" { "" } else { "More or longer matches might still find one in:\n{listed}" }
}
