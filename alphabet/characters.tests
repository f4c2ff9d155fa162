test "a range is split where its width changes, and around the surrogates" {
  expect Characters.range('\u{0}', '\u{10ffff}').runs([]) == [
    :range('\u{0}', '\u{7f}'),
    :range('\u{80}', '\u{7ff}'),
    :range('\u{800}', '\u{d7ff}'),
    :range('\u{e000}', '\u{ffff}'),
    :range('\u{10000}', '\u{10ffff}'),
  ]
}

test "starts may be unsorted, repeated, outside the range or among the surrogates" {
  expect Characters.range('b', 'y').runs(['y', 'm', 'z', 'm', 'b', 'a', 0x11_0000])
    == [:range('b', 'l'), :range('m', 'x'), :range('y', 'y')]
  expect Characters.range('\u{d7ff}', '\u{e000}').runs([0xd800])
    == [:range('\u{d7ff}', '\u{d7ff}'), :range('\u{e000}', '\u{e000}')]
}

expect size_of_character("👍🏽") == Amount { bytes: 8, code_units: 4, characters: 1 }
