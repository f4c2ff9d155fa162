// Holds a call to a time limit. It counts CPU time, since scripts run side by side.
import exacttext { Alphabet, Target, draw_distinct }
import random
import unix { Process }

data TooSlow { name: Text, took: Duration }
data Missed { name: Text }

pub fn check(name: Str, is_right: Bool) {
  if not is_right { fail Missed { name } }
}

pub fn run<E>(name: Str, limit: Duration, work: fn() -> List<Text> fails E) -> List<Text> {
  start = Process.read_clock(:thread)
  texts = work()
  took = Duration.from_ms((Process.read_clock(:thread) - start) / 1_000_000)
  Console.print("{name}: {took}")
  if took > limit { fail TooSlow { name, took } }
  texts
}

// The time includes making the alphabet.
pub fn list<E>(
  name: Str,
  limit: Duration,
  count: Size,
  target: Target,
  alphabet: fn() -> Alphabet fails E,
) -> List<Text> {
  var rng = random.new(1)
  texts = run(name, limit, () => draw_distinct(alphabet(), target, count, edit rng))
  check(name, texts.size == count and Set.of(texts).size == count)
  texts
}
