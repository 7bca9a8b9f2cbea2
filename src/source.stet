// What layout files and input files have in common: lines of words, where # begins a comment.

pub data Line { number: Int, words: List<Str> }

// Something that's wrong in a file, worded for whoever wrote it.
pub data Mistake { line_number: Int, message: Text }

const byte_order_mark = "\u{feff}"

// Returns the lines that have any words.
pub fn lines(text: Str) -> List<Line> {
  spec all = split_lines(text)
  claim every line in result {
    1 <= line.number <= all.size and line.words == words_on(all[line.number - 1])
  }

  claim result.map(line => line.number - 1) == range_list(0, all.size)
    .filter(index => 0 <= index < all.size and not words_on(all[index]).is_empty())

  var found = List<Line>()
  for index, line in split_lines(text) {
    words = line.cut('#').0.words().list()
    if not words.is_empty() { found.push(Line { number: index + 1, words }) }
  }

  found
}

// A line ends with LF, CR LF or CR. Missing one would let a comment hide the lines after it.
fn split_lines(text: Str) -> List<Str> { text.lines().flat_map(line => line.split('\r').list()) }

// Returns the text with a new last word on each line for whose words `replacement` gives one. All
// the other bytes stay as they are.
pub fn with_last_words(text: Str, replacement: fn([Str]) -> Text?) -> Text {
  body = text.trim_prefix(byte_order_mark)
  var edited: Text = if text.starts_with(byte_order_mark) { byte_order_mark } else { "" }
  for line in body.split_inclusive('\n').flat_map(line => line.split_inclusive('\r')) {
    code = line.cut('#').0.trim_end()
    words = code.words().list()
    if words.last() is some(old_word) and replacement(words) is some(new_word) {
      edited.add("{code.trim_suffix(old_word)}{new_word}{line.trim_prefix(code)}")
    } else {
      edited.add(line)
    }
  }

  edited
}

// Adds a line at the end, after ending the last one if that's needed.
pub fn add_line(edit text: Text, line: Str) {
  if text.trim_prefix(byte_order_mark).bytes.last() is some(byte) and byte is not '\n' | '\r' {
    text.add("\n")
  }

  text.add("{line}\n")
}

pub fn Line.mistake(self, take message: Text) -> Mistake {
  Mistake { line_number: @number, message }
}

spec fn words_on(line: [u8]) -> [[u8]] { line[..line.find('#') else line.size].word_list() }
