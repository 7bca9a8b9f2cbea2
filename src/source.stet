// What layout files and input files have in common: lines of words, where # begins a comment.

pub data Line { number: Int, words: List<Str> }

// Something that's wrong in a file, worded for whoever wrote it.
pub data Mistake { line_number: Int, message: Text }

const byte_order_mark = "\u{feff}"
const line_ends = ascii_set("\r\n")

// Returns the lines that have any words.
pub fn lines(text: Str) -> List<Line> {
  spec all = split_lines(text)
  claim every line in result {
    1 <= line.number <= all.size and line.words == words_on(all[line.number - 1])
  }

  claim result.map(line => line.number - 1) == range_list(0, all.size)
    .filter(index => 0 <= index < all.size and not words_on(all[index]).is_empty())

  var found = List<Line>()
  for index, line in split_lines(text) {
    words = before_comment(line).words().list()
    if not words.is_empty() { found.push(Line { number: index + 1, words }) }
  }

  found
}

// Reading and editing both split a file here, so a fit edits just the widths that were read.
//
// A line ends with LF, CR LF or CR. Missing one would let a comment hide the lines after it. Each
// line keeps its end, so together they have every byte of the text but a byte order mark.
fn split_lines(text: Str) -> List<Str> {
  var found = List<Str>(), rest = without_mark(text)
  while rest.find_in(line_ends) is some(at) {
    end = if rest[at] == '\r' and rest.get(at + 1) == '\n' { at + 2 } else { at + 1 }
    found.push(rest[..end])
    rest = rest[end..]
  }

  if not rest.is_empty() { found.push(rest) }
  found
}

// Some editors begin a file with a byte order mark, which isn't part of its first line.
fn without_mark(text: Str) -> Str { text.trim_prefix(byte_order_mark) }

fn before_comment(line: Str) -> Str { line.cut('#').0 }

// Returns the text with a new last word on each line for whose words `replacement` gives one. All
// the other bytes stay as they are.
pub fn with_last_words(text: Str, replacement: fn([Str]) -> Text?) -> Text {
  var edited: Text = if text.starts_with(byte_order_mark) { byte_order_mark } else { "" }
  for line in split_lines(text) {
    code = before_comment(line).trim_end()
    words = code.words().list()
    if words.last() is some(old_word) and replacement(words) is some(new_word) {
      edited.add("{code.trim_suffix(old_word)}{new_word}{line.trim_prefix(code)}")
    } else {
      edited.add(line)
    }
  }

  edited
}

// Adds a line at the end, after ending the last one if that's needed.
pub fn add_line(edit text: Text, line: Str) {
  if without_mark(text).bytes.last() is some(byte) and not line_ends.has(byte) { text.add("\n") }

  text.add("{line}\n")
}

pub fn Line.mistake(self, take message: Text) -> Mistake {
  Mistake { line_number: @number, message }
}

spec fn words_on(line: [u8]) -> [[u8]] { line[..line.find('#') else line.size].word_list() }
