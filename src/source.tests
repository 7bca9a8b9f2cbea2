// Lines as an editor shows them, with the words that they have.
table Sample   | text: Str           | words: Str {
  blank        | " "                 | ""
  comment      | "# rng 8"           | ""
  entry        | "\trng  8"          | "rng 8"
  with_comment | "n . e!+3 .# a # b" | "n . e!+3 ."
}

table Ending | text: Str {
  lf         | "\n"
  cr_lf      | "\r\n"
  cr         | "\r"
}

test "every line is read and numbered, however the lines end" (
  written: List<(Sample, Ending)>,
  has_byte_order_mark: Bool,
) {
  var text: Text = if has_byte_order_mark { "\u{feff}" } else { "" }
  var expected = List<(Int, Text)>()
  for index, (sample, ending) in written {
    text.add("{sample.text}{ending.text}")
    if sample.words != "" { expected.push((index + 1, sample.words)) }
  }

  expect lines(text).map(line => (line.number, line.words.join(" "))) == expected
}
