type Small = Int where 0 <= it <= 4

fn size(bytes: Int, code_units: Int = 0, characters: Int = 0, lead: Int = 0) -> Amount {
  Amount { bytes, code_units, characters, lead }
}

fn listed_sums(parts: [Amount], limit: Amount) -> Set<Amount> {
  var found = Set.of([size(0)]), waiting: List<Amount> = [size(0)]
  while waiting.pop() is some(sum) {
    for part in parts {
      if sum.plus(part).fits_in(limit) and found.add(sum.plus(part)) {
        waiting.push(sum.plus(part))
      }
    }
  }

  found
}

test "it agrees with a list of all the sums" (drawn: List<(Small, Small, Bool, Bool)>) {
  parts = drawn.map(((a, b, c, d)) => size(a, b, if c { 1 } else { 0 }, if d { 1 } else { 0 }))
  limit = size(11, 9, 4, 3)
  sums = Sums.of(parts, limit)
  listed = listed_sums(parts, limit)
  for code in 0..12 * 10 * 5 * 4 {
    amount = size(code % 12, code / 12 % 10, code / 120 % 5, code / 600)
    expect sums.has(amount) == listed.has(amount)
  }
}

test "43 is the largest number that 6, 9 and 20 can't make" {
  sums = Sums.of([size(6), size(9), size(20)], size(1000))
  expect not sums.has(size(43))
  for bytes in 44..=1000 { expect sums.has(size(bytes)) }
}

test "a gap is found however large the amount is" {
  n = 1_000_000_000_000
  sums =
    Sums.of([size(1, 1, 1), size(3, 1, 1), size(8, 4, 1), size(25, 11, 1)], size(9 * n, 9 * n, n))

  // The clusters add 3 or 10 code units each, which can make 16 but not 17.
  expect sums.has(size(2 * n, n + 16, n))
  expect not sums.has(size(2 * n + each(0, 1), n + 17, n))
}

test "parts that add nothing are dropped" {
  parts = [size(8), size(5), size(3), size(6), size(3), size(0), size(14), size(101)]
  expect Sums.of(parts, size(100)).parts == [size(3), size(5)]
}

expect not Sums.of([size(1)], size(9)).has(size(-1))
