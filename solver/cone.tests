type Small = Int where 0 <= it <= 4

fn amount_of(entries: [Small; 4]) -> Amount {
  Amount { bytes: entries[0], code_units: entries[1], characters: entries[2], lead: entries[3] }
}

test "joining two cones loses none of their parts" (
  left: List<[Small; 4]>,
  right: List<[Small; 4]>,
) {
  cone = Cone.around(left.map(amount_of)).joined(Cone.around(right.map(amount_of)))
  expect (left + right).all(part => cone.has(amount_of(part)))
}

test "proportions that no mixture has are ruled out" {
  cone = Cone.around([Amount { bytes: 2, characters: 1 }, Amount { bytes: 4, characters: 1 }])
  bytes = each(15..45)
  expect cone.has(Amount { bytes, characters: 10 }) == (20 <= bytes <= 40)
}

test "huge parts don't overflow" {
  n = each(largest_part, 1 << 40)
  parts = [
    Amount { bytes: n, lead: n },
    Amount { bytes: n, code_units: n },
    Amount { code_units: n, lead: n - 1 },
  ]
  expect Cone.around(parts).has(Amount { bytes: 1 << 56, lead: 1 << 56 })
}

test "a huge part isn't lost when cones are joined" {
  huge = Amount { bytes: largest_part + 1, characters: 1 }
  expect Cone.around([huge]).joined(Cone.around([Amount { bytes: 1, characters: 1 }])).has(huge)
}

test "a part of no size doesn't take the place of the others" {
  part = Amount { characters: 1 }
  expect Cone.around([]).joined(Cone.around([Amount {}, part])).has(part)
}

test "a wall is in the same place for small amounts and for large ones" {
  (n, characters) = (each(4, largest_part), each(1, (1 << 29) - 1, 1 << 30, 1 << 35))
  cone = Cone.around([
    Amount { bytes: n, code_units: n - 1, characters: 1 },
    Amount { bytes: 1, code_units: n, characters: 1 },
  ])

  edge = Amount { bytes: characters, code_units: n * characters, characters }
  expect cone.has(edge) and not cone.has(edge.minus(Amount { bytes: 1 }))
}
