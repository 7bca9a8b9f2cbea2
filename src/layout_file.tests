import ./helpers { full_layout, layout_of, shuffled_entries }

fn mistake_in(text: Str) -> Text {
  _ = parse(text) catch mistake { return "{mistake.line_number}: {mistake.message}" }
  "none"
}

test "the template is the full layout" { expect parse(template()) == full_layout() }

test "a file gives the layout that it lists" (seed: Int, cuts: List<(Field, u8)>) {
  entries = shuffled_entries(seed, cuts)
  text = entries.map(((field, width)) => "{field.label()} {width}").join("\n")
  expect parse(text) == layout_of(entries)
}

test "comments, blank lines, tabs and CR LF are allowed" {
  expect parse("# note\r\n\r\n\trng\t8# low byte\r\n") == layout_of([(:world(:rng), 8)])
  expect parse("") == Layout.empty()
}

test mistake_in {
  "rng"                      => "1: expected a field and a number of bits"
  "rng 8 9"                  => "1: expected a field and a number of bits"
  "\n# note\np5.x 3"         => "3: there's no field called p5.x"
  "rng 0\nrng 8"             => "2: rng is listed twice"
  "rng 33"                   => "1: rng can have from 0 to 32 bits"
  "rng -1"                   => "1: rng can have from 0 to 32 bits"
  "rng 99999999999999999999" => "1: rng can have from 0 to 32 bits"
  "p1.held yes"              => "1: p1.held can have from 0 to 1 bit"
}
