// Weights of every scale that a source can have, with some that are 0 or closed.
fn some_choices(count: Size, edit rng: Rng) -> (List<F64>, List<Bool>) {
  scale = rng.between(1, 57)
  weights = List.filled_by(count, _ => F64(rng.below(1 << rng.below(scale))) / 26.0)
  (weights, List.filled_by(count, _ => rng.chance(0.8)))
}

test "a wheel gives what Rng.weighted does, until it's empty" (count: u8, seed: Int) {
  var rng = random.new(seed), wheel = Wheel.of([1.0; 40])
  (weights, open) = some_choices(count, edit rng)
  wheel.load(weights, open)

  var left = List.filled_by(count, at => if open[at] { weights[at] } else { 0.0 })
  var plain_rng = copy rng
  loop {
    choice = wheel.spin(edit rng)
    expect choice == plain_rng.weighted(left) and rng.next() == plain_rng.next()
    at = choice else break
    wheel.remove(at)
    left[at] = 0.0
  }
}

test "a point at the edge of a choice falls as it does for Rng.weighted" (seed: Int) {
  var rng = random.new(seed), plain_rng = random.new(seed), peek = random.new(seed)
  point = peek.float()
  weights = List.filled(50, point / 50.0) + List.filled(50, (1.0 - point) / 50.0)
  expect Wheel.of(weights).spin(edit rng) == plain_rng.weighted(weights)
  expect rng.next() == plain_rng.next()
}

test "each choice is tested at most once" {
  var wheel = Wheel.of([1.0, 1e17, 0.0, 5.0]), rng = random.new(1), tested = List<Int>()
  choice = wheel.pick(edit rng, at => {
    tested.push(at)
    false
  })

  expect choice is none and tested.sorted() == [0, 1, 3]
}
