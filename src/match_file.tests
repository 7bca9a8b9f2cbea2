fn mistake_in(text: Str) -> Text {
  _ = parse(text) catch mistake { return "{mistake.line_number}: {mistake.message}" }
  "none"
}

test "the format, worked by hand" {
  busy = Frame {
    inputs: [Input(walk: :north), Input(dash: true), Input(walk: :west, dash: true), Input()],
    delays: [0, 0, 255, 1],
  }

  frames = [Frame {}, Frame {}, Frame {}, busy]
  expect format(frames) == ".      .      .      .      x3\nn      .!     w!+255 .+1\n"
  expect parse("# note\n. . . .+0 x2\r\n\n. . . .\nn .! w!+255 .+1 # note") == frames
}

test "a match reads back as it was written" (stretches: List<(Frame, Bool)>) {
  frames =
    stretches.flat_map(((frame, is_long)) => List.filled(if is_long { 12 } else { 1 }, frame))
  expect parse(format(frames)) == frames
}

test mistake_in {
  ""                              => "none"
  ". . . . x65535"                => "none"
  ". . . . x65535\n. . . ."       => "2: a match can have at most 65,535 frames"
  ". . . . x18446744073709551615" => "1: a match can have at most 65,535 frames"
  ". . ."                         => "1: expected an input for each of the four players"
  ". . . . x2 x2"                 => "1: expected an input for each of the four players"
  ". . . . ."                     => "1: expected a count such as x20, not ."
  ". . . . x0"                    => "1: expected a count such as x20, not x0"
  ". . . e!!"                     => "1: expected an input such as . or n or e!+3, not e!!"
  "+1 . . ."                      => "1: expected an input such as . or n or e!+3, not +1"
  ". n+256 . ."                   => "1: the delay in n+256 has to be from 0 to 255"
  ". n+ . ."                      => "1: the delay in n+ has to be from 0 to 255"
}
