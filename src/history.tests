import random

type Step = push(u8) | rewind(u8)

fn any_snapshot(edit rng: random.Rng) -> Snapshot {
  Snapshot { words: [rng.next(), rng.next(), rng.next(), rng.next()] }
}

test "a history agrees with a list of whole snapshots" (steps: List<Step>, seed: Int) {
  var rng = random.new(seed), model: List<Snapshot> = [any_snapshot(edit rng)]
  var history = History(model[0])
  for step in steps {
    match step {
      :push(count) => for _ in 0..count {
        model.push(any_snapshot(edit rng))
        history.push(model[model.size - 1])
      }
      :rewind(count) => if count <= history.depth {
        model.truncate(model.size - count)
        history.rewind(model.size - 1)
      }
    }

    expect history.frame == model.size - 1 and history.newest == model.last()
  }
}

test "the oldest frame is still there after the ring has gone round" {
  var rng = random.new(1)
  snapshots = List.filled_by(1000, _ => any_snapshot(edit rng))
  var history = History(snapshots[0])
  for snapshot in snapshots[1..] { history.push(snapshot) }
  expect history.depth == 256

  history.rewind(999 - 256)
  expect history.newest == snapshots[999 - 256] and history.depth == 0
}
