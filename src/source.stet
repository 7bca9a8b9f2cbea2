// What layout files and input files have in common: lines of words, where # begins a comment.

pub data Line { number: Int, words: List<Str> }

// Something that's wrong in a file, worded for whoever wrote it.
pub data Mistake { line_number: Int, message: Text }

// Returns the lines that have any words.
pub fn lines(text: Str) -> List<Line> {
  spec all = split_lines(text)
  claim every line in result {
    1 <= line.number <= all.size and line.words == words_on(all[line.number - 1])
  }

  claim result.map(line => line.number - 1) == range_list(0, all.size)
    .filter(index => 0 <= index < all.size and not words_on(all[index]).is_empty())

  var found = List<Line>()
  for index, line in split_lines(text) {
    words = line.cut('#').0.words().list()
    if not words.is_empty() { found.push(Line { number: index + 1, words }) }
  }

  found
}

// A line ends with LF, CR LF or CR. Missing one would let a comment hide the lines after it.
fn split_lines(text: Str) -> List<Str> { text.lines().flat_map(line => line.split('\r').list()) }

pub fn Line.mistake(self, take message: Text) -> Mistake {
  Mistake { line_number: @number, message }
}

spec fn words_on(line: [u8]) -> [[u8]] { line[..line.find('#') else line.size].word_list() }
