// Empties an urn of the sequences of `length` choices, in the order drawn.
fn all_sequences(weights: [F64], length: Size, seed: Int) -> List<List<Int>> {
  var urn = Urn.new(), rng = random.new(seed), sequences = List<List<Int>>()
  while not urn.is_empty() {
    sequences.push(List.filled_by(length, _ => urn.choose(weights, edit rng)))
    urn.finish()
  }

  sequences
}

test "each sequence is drawn once, however unlikely it is" {
  sequences = all_sequences([1.0, each(1.0, 1e-17, 1e-200, 0.0), 0.5], 5, 1)
  expect sequences.size == 3.pow(5) and Set.of(sequences).size == sequences.size
}

test "a sequence with no choice in it is drawn once" {
  expect all_sequences([1.0], 3, 1) == [[0, 0, 0]]
}

test "the likelier sequences come first" {
  expect all_sequences([1.0, 1e-12], 6, each(1..=5)).map(choices => choices.sum()).is_sorted()
}

test "a sequence has the chance that it would have if repeats were thrown away" {
  // Of 16, the weights of the sequences are 9, 3, 3 and 1.
  chance = 9.0 / 16.0 * 1.0 / 7.0 + 2.0 * 3.0 / 16.0 * 1.0 / 13.0
  seconds = List.filled_by(20_000, seed => all_sequences([3.0, 1.0], 2, seed)[1])
  expect (F64(seconds.count(choices => choices == [1, 1])) / 20_000.0 - chance).abs() < 0.007
}

test "a wide choice gives each number once" {
  count = each(1, 2, 32, 33, 1025, 5000)
  var urn = Urn.new(), rng = random.new(1), numbers = List<Int>()
  while not urn.is_empty() {
    numbers.push(urn.choose_below(count, edit rng))
    urn.finish()
  }

  expect numbers.sorted() == List.filled_by(count, number => number)
}
