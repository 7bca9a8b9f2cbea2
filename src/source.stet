// What layout files and input files have in common: lines of words, where # begins a comment.

pub data Line { number: Int, words: List<Str> }

// Something that's wrong in a file, worded for whoever wrote it.
pub data Mistake { line_number: Int, message: Text }

// Returns the lines that have any words.
pub fn lines(text: Str) -> List<Line> {
  var found = List<Line>()
  for index, line in text.lines() {
    words = line.cut('#').0.words().list()
    if not words.is_empty() { found.push(Line { number: index + 1, words }) }
  }

  found
}

pub fn Line.mistake(self, take message: Text) -> Mistake {
  Mistake { line_number: @number, message }
}
