test "the fields cover every bit once, and none crosses a word" {
  var next = 0
  for field in fields {
    expect field.start() == next
    next += field.width()
    expect field.start() / 64 == (next - 1) / 64
  }

  expect next == bit_count
}

test "setting a field changes it and no other" (before: State, field: Field, number: u64) {
  value = number & field.largest()
  var after = before
  after.set(field, value)
  for other in fields {
    expect after.get(other) == if other == field { value } else { before.get(other) }
  }
}

test "each field has a label of its own" {
  expect Field.world(:has_coin).label() == "has_coin"
  expect Field.sweeper(3, :score).label() == "p4.score"
  expect Set.of(fields.map(field => field.label())).size == fields.size
}
