// The file in which the user edits a layout. Each line has a field, and how many bits to save.
import ./layout { Layout }
import ./source
import ./state { Field }

const heading = """
  # A snapshot layout. Each line has a field, and how many of its low bits are saved.
  # Fields are packed in the order that they're listed. These are their full widths.
  # A rewind clears the high bits of a field that's too narrow, and doesn't touch
  # a field that's left out or has 0 bits.
  """

// Returns a file that saves everything, for the user to start from.
pub fn template() -> Text {
  var text = "{heading}\n"
  for field in state.fields {
    if field is :world(:dust) | :sweeper(_, :x) { text.add("\n") }
    meaning = match field {
      :world(part) => part.meaning
      :sweeper(_, part) => part.meaning
    }

    text.add("{field.label().pad_end(12)}{"{field.width()}".pad_start(2)}  # {meaning}\n")
  }

  text
}

pub fn parse(text: Str) -> Layout {
  var parsed = Layout.empty(), listed = List<Field>()
  for line in source.lines(text) {
    [label, bits] = line.words else fail line.mistake("expected a field and a number of bits")
    field = state.fields.first_where(field => field.label() == label)
      else fail line.mistake("there's no field called {label}")

    if listed.has(field) { fail line.mistake("{label} is listed twice") }
    listed.push(field)

    if bits.to_int() is some(width) and 0 <= width <= field.width() {
      if width > 0 { parsed.add(field, width) }
    } else {
      fail line.mistake("{label} can have from 0 to {field.width().with_noun("bit", "bits")}")
    }
  }

  parsed
}
