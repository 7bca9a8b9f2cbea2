fn dice_of(seed: Int) -> Dice {
  var dice = Dice()
  for at in 0..group_size { dice.set(at, random.stream(seed, at)) }
  dice
}

test "each generator gives the library's numbers" (seed: Int, uses: List<Bool>) {
  at = each(0..group_size)
  var dice = dice_of(seed), rng = random.stream(seed, at)
  for is_used in uses {
    if is_used { expect dice.peek(at) == rng.next() }
    dice.step(at, is_used)
  }
}

test "a leap lands where that many steps do" (seed: Int, steps: u16) {
  var rng = random.stream(seed, 3)
  for _ in 0..steps { _ = rng.next() }
  expect dice_of(seed).after(Leap(steps)).seed(3) == rng.stand_in()
}
