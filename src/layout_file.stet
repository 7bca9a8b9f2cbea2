// The file in which the user edits a layout. Each line has a field, and how many bits to save.
import ./compare { Desync }
import ./layout { Layout }
import ./runs { Frame }
import ./source { Line }
import ./state { Bit, Field, Width }

const heading = """
  # A snapshot layout. Each line has a field, and how many of its low bits are saved.
  # Fields are packed in the order that they're listed. These are their full widths.
  # A rewind clears the high bits of a field that's too narrow, and doesn't touch
  # a field that's left out or has 0 bits.
  """

// Returns a file that saves everything, for the user to start from.
pub fn template() -> Text {
  var text = "{heading}\n"
  for field in state.fields {
    if field is :world(:dust) | :sweeper(_, :x) { text.add("\n") }
    meaning = match field {
      :world(part) => part.meaning
      :sweeper(_, part) => part.meaning
    }

    text.add("{field.label().pad_end(12)}{"{field.width()}".pad_start(2)}  # {meaning}\n")
  }

  text
}

// Returns a layout file with new widths for these fields. Any that it doesn't list go at the end.
pub fn with_widths(text: Str, widths: [(Field, Width)]) -> Text {
  var edited = source.with_last_words(text, words => {
    field = try Field.labeled(try words.first())
    (_, width) = try widths.first_where(entry => entry.0 == field)
    "{width}"
  })

  listed = source.lines(text).filter_map(line => Field.labeled(try line.words.first()))
  for (field, width) in widths {
    if not listed.has(field) { source.add_line(edit edited, "{field.label()} {width}") }
  }

  edited
}

// The field that a line names, and how many of its bits the line asks for.
spec fn entry_on(line: Line) -> (Field, Int)? {
  [label, bits] = line.words else return none
  (try Field.labeled(label), try bits.to_int())
}

// Whether each line has a field and a width that fits it, and no field is listed twice.
pub spec fn is_well_formed(lines: [Line]) -> Bool {
  every at, line in lines {
    entry_on(line) is some((field, width))
      and 0 <= width <= field.width()
      and every earlier in lines[..at] { entry_on(earlier)?.0 != field }
  }
}

// Whether some line asks for this bit to be saved.
pub spec fn asks_for(lines: [Line], bit: Bit) -> Bool {
  any line in lines {
    entry_on(line) is some((field, width)) and field.start() <= bit < field.start() + width
  }
}

// Whether some line asks for any bits of the field that has this one.
pub spec fn asks_for_field_of(lines: [Line], bit: Bit) -> Bool {
  any line in lines {
    entry_on(line) is some((field, width)) and width > 0 and field.has(bit)
  }
}

pub fn parse(text: Str) -> Layout {
  spec lines = source.lines(text)
  claim succeeds == is_well_formed(lines)
  claim if succeeds {
    every bit: Bit {
      result.saves(bit) == asks_for(lines, bit)
        and result.leaves_out(bit) != asks_for_field_of(lines, bit)
    }
  }

  var parsed = Layout.empty(), listed = List<Field>()
  for at, line in source.lines(text) {
    invariant is_well_formed(lines[..at])
    invariant listed.size == at and every k in 0..at { entry_on(lines[k])?.0 == listed[k] }
    invariant every bit: Bit { parsed.saves(bit) == asks_for(lines[..at], bit) }
    invariant every bit: Bit {
      parsed.leaves_out(bit) != asks_for_field_of(lines[..at], bit)
    }

    [label, bits] = line.words else fail line.mistake("expected a field and a number of bits")
    field = Field.labeled(label) else fail line.mistake("there's no field called {label}")

    if listed.has(field) { fail line.mistake("{label} is listed twice") }
    listed.push(field)

    if bits.to_int() is some(width) and 0 <= width <= field.width() {
      if width > 0 { parsed.add(field, width) }
    } else {
      fail line.mistake("{label} can have from 0 to {field.width().with_noun("bit", "bits")}")
    }
  }

  parsed
}

// The width that a fit starts from is the one in the file, or 0 for a field that isn't listed.
pub proof fn widths_are_as_listed(text: Str, field: Field) {
  claim if source.lines(text) returns lines and parse(text) returns layout {
    (any line in lines { entry_on(line) == (field, layout.saved_width(field)) })
      or (layout.saved_width(field) == 0 and every line in lines { entry_on(line)?.0 != field })
  }

  if source.lines(text) returns lines and parse(text) returns layout {
    if lines.find_where(line => entry_on(line)?.0 == field) is some(at)
        and entry_on(lines[at]) is some((_, width)) {
      prove every line in lines {
        if entry_on(line)?.0 == field { entry_on(line) == (field, width) }
      }

      prove every bit: Bit {
        if field.has(bit) { layout.saves(bit) == (bit < field.start() + width) }
      }

      prove width == 0 or layout.gives(field, width)
    }
  }
}

// A field that the file lists at its full width is never blamed, by a replay or by a hunt.
pub proof fn only_cut_fields_are_blamed(text: Str, frames: [Frame], found: Desync) {
  claim if parse(text) returns layout and compare.is_verdict(layout, frames, found) {
    not lists_in_full(source.lines(text), found.field)
  }

  if parse(text) returns layout and compare.is_verdict(layout, frames, found) {
    compare.blames_no_saved_bit(layout, frames, found)
  }
}

// So a file that lists them all in full, in any order, never raises an alarm.
pub proof fn full_file_raises_no_alarm(text: Str, frames: [Frame], desync: Desync?) {
  claim if source.lines(text) returns lines
      and parse(text) returns layout
      and compare.is_verdict(layout, frames, desync) {
    desync is none or any field: Field { not lists_in_full(lines, field) }
  }

  if desync is some(found) { only_cut_fields_are_blamed(text, frames, found) }
}

pub spec fn lists_in_full(lines: [Line], field: Field) -> Bool {
  any line in lines { entry_on(line) == (field, field.width()) }
}
