import ./helpers { full_layout, layout_of, shuffled_entries }

fn mistake_in(text: Str) -> Text {
  _ = parse(text) catch mistake { return "{mistake.line_number}: {mistake.message}" }
  "none"
}

test "the template is the full layout" { expect parse(template()) == full_layout() }

test "a file gives the layout that it lists" (seed: Int, cuts: List<(Field, u8)>) {
  entries = shuffled_entries(seed, cuts)
  text = entries.map(((field, width)) => "{field.label()} {width}").join("\n")
  expect parse(text) == layout_of(entries)
}

test "comments, blank lines, tabs and CR LF are allowed" {
  expect parse("# note\r\n\r\n\trng\t8# low byte\r\n") == layout_of([(:world(:rng), 8)])
  expect parse("") == Layout.empty()
}

test mistake_in {
  "rng"                      => "1: expected a field and a number of bits"
  "rng 8 9"                  => "1: expected a field and a number of bits"
  "\n# note\np5.x 3"         => "3: there's no field called p5.x"
  "rng 0\nrng 8"             => "2: rng is listed twice"
  "rng 33"                   => "1: rng can have from 0 to 32 bits"
  "rng -1"                   => "1: rng can have from 0 to 32 bits"
  "rng 99999999999999999999" => "1: rng can have from 0 to 32 bits"
  "p1.held yes"              => "1: p1.held can have from 0 to 1 bit"
}

fn mended(text: Str) -> Text {
  with_widths(text, [(:world(:clock), 12), (:sweeper(0, :x), 2)])
}

test mended {
  "p1.x 1\nclock 8"                      => "p1.x 2\nclock 12"
  "\tclock  +08\t# clock 8\r\np1.x 0#\r" => "\tclock  12\t# clock 8\r\np1.x 2#\r"
  "\u{feff}clock 1\rrng 032\r"           => "\u{feff}clock 12\rrng 032\rp1.x 2\n"
  "# clock 8\n# p1.x 1"                  => "# clock 8\n# p1.x 1\nclock 12\np1.x 2\n"
  "clock 8\r\n  "                        => "clock 12\r\n  \np1.x 2\n"
  ""                                     => "clock 12\np1.x 2\n"
  "\u{feff}"                             => "\u{feff}clock 12\np1.x 2\n"
}

table Gap | text: Str {
  space   | " "
  tab     | "\t"
  mixed   | "  \u{c}\t"
}

table Tail | text: Str {
  nothing  | ""
  blank    | " \t"
  comment  | " # clock 8 é"
  touching | "#1#"
}

table Ending | text: Str {
  lf         | "\n"
  cr_lf      | "\r\n"
  cr         | "\r"
  lf_cr      | "\n\r"
}

table Spelling | prefix: Str {
  plain        | ""
  signed       | "+"
  padded       | "00"
}

// One line of a file. It has no entry if it has no field, or an earlier line has that field.
data Written {
  field: Field?,
  width: u8,
  indent: Gap?,
  gap: Gap,
  spelling: Spelling,
  tail: Tail,
  ending: Ending,
}

// Both files are built up from their parts, so nothing here has to find a width in a line.
test "only the given widths change, however the file is written" (
  written: List<Written>,
  changes: List<(Field, u8)>,
  changes_all_odd_widths: Bool,
  has_byte_order_mark: Bool,
  has_last_ending: Bool,
) {
  widths = state.fields.filter_map(field => {
    is_odd = written.any(line => line.field == field and line.width % 2 == 1)
    if changes_all_odd_widths and is_odd { return (field, field.width()) }
    (_, bits) = try changes.first_where(change => change.0 == field)
    (field, Width(1 + Int(bits) % field.width()))
  })

  var before = "", expected = "", old_widths = Map<Field, Int>()
  for at, line in written {
    var old_line = "", new_line = ""
    if line.field is some(field) and not old_widths.has(field) {
      width = Int(line.width) % (field.width() + 1)
      old_widths[field] = width
      start = "{line.indent?.text else ""}{field.label()}{line.gap.text}"
      old_line = "{start}{line.spelling.prefix}{width}"
      change = widths.first_where(entry => entry.0 == field)
      new_line = if change is some((_, new_width)) { "{start}{new_width}" } else { old_line }
    }

    ending = if has_last_ending or at < written.size - 1 { line.ending.text } else { "" }
    before.add("{old_line}{line.tail.text}{ending}")
    expected.add("{new_line}{line.tail.text}{ending}")
  }

  added = widths.filter(entry => not old_widths.has(entry.0))
  is_ended = before == "" or before.ends_with("\n") or before.ends_with("\r")
  if not (added.is_empty() or is_ended) { expected.add("\n") }
  for (field, width) in added { expected.add("{field.label()} {width}\n") }

  mark = if has_byte_order_mark { "\u{feff}" } else { "" }
  edited = with_widths("{mark}{before}", widths)
  expect edited == "{mark}{expected}"

  layout = parse(edited)
  for field in state.fields {
    new_width = widths.first_where(entry => entry.0 == field)?.1
    expect layout.saved_width(field) == (new_width else old_widths.get(field) else 0)
  }
}
