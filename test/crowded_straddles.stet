// A text that has to be mostly large clusters meets many dead ends before its boundary, and the
// solver is asked about each. A list of them still has to be quick.
import exacttext { Alphabet, Target }
import ./support/samples
import ./support/timed

fn check_sizes(name: Str, texts: [Text], target: Target) {
  some(:code_point(cut)) = target.straddle else panic("these targets cut a code point")
  timed.check(name, texts.all(text => {
    target.bytes == text.size
      and target.code_units == text.utf16_size()
      and text.bytes[..cut].utf8() is none
  }))
}

fn main() {
  target = samples.crowded_target()
  texts =
    timed.list("flags", 5s, 1000, target, () => Alphabet.new(samples.flags_arabic_and_emoji()))
  check_sizes("flags", texts, target)
}
