test "a reproduction's line gives its own size, frame and field" (
  found: Desync,
  size: u8,
  is_minimal: Bool,
) {
  short = Reproduction { frames: List.filled(size, runs.Frame {}), desync: found, is_minimal }
  place = "at frame {found.frame} in {found.field.label()}"
  expect reproduction(short, 3600).lines()[0]
    == "Shrunk from 3,600 frames to {size}, which fails {place}."
}
