import ../test/support/supplied { clusters }

test "a fixed part is read from the left, and longest first" {
  alphabet = Alphabet.new(clusters(["ab", "abc", "bcd", "cd"]), may_merge: each(false, true))
  (text, read_as) = each(("", ""), ("abcd", "abc|d"), ("aabd", "a|ab|d"), ("bcdab", "bcd|ab"))
  expect characters_in(text, alphabet).join("|") == read_as
}

test "a grapheme is never split, even to spell a cluster" {
  alphabet = Alphabet.new(clusters(["ab", "abc", "e", "🇯🇵🇯"]), may_merge: each(false, true))
  expect characters_in("abc\u{301}e\u{301}\r\n", alphabet).join("|") == "ab|c\u{301}|e\u{301}|\r\n"
  expect characters_in("🇯🇵🇯🇵🇯", alphabet).join("|") == "🇯🇵|🇯🇵🇯"
}

test "a cluster of weight 0 isn't one character" {
  expect characters_in("ch", Alphabet.new([(:cluster("ch"), 0)])).size == 2
}

test "rules see a fixed part's characters, and don't look inside one" {
  alphabet = Alphabet.new(
    [(:cluster("ab"), 1), (:cluster("."), 1), (:cluster("..."), 1)],
    [
      :never_before(:range('a', 'a'), :range('b', 'z')),
      :never_touch(:cluster("ab"), :cluster(".")),
      :never_first(:cluster(".")),
    ],
  )

  expect keeps_rules(characters_in(each("ab", "ca", "../", "ab..."), alphabet), alphabet)
  expect not keeps_rules(characters_in(each("ac", "xxac", "ab.", ".ab"), alphabet), alphabet)
}
