test "a match has the frames asked for, and no delay over the limit" (
  seed: Int,
  size: u8,
  limit: Lag,
) {
  frames = make_match(seed, 1, size, limit)
  expect frames.size == size
  expect frames.all(frame => frame.delays.all(delay => delay <= limit))
}

test "a seed and a number fix the match" {
  expect make_match(1, 1, 50, 8) == make_match(1, 1, 50, 8)
  expect make_match(1, 1, 50, 8) != make_match(1, 2, 50, 8)
  expect make_match(1, 1, 50, 8) != make_match(2, 1, 50, 8)
}

test "each player gets every delay and every input" {
  player = each(0..4)
  frames = List.filled_by(40, number => make_match(1, number, 50, 8)).join([])
  expect Set.of(frames.map(frame => frame.delays[player])).size == 9
  expect Set.of(frames.map(frame => frame.inputs[player])).size == 10
}
