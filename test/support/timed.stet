// Holds a call to a time limit. It counts CPU time, since scripts run side by side.
import exacttext { Alphabet, Target }
import unix { Process }
import ./checks

data TooSlow { name: Text, took: Duration }

pub fn run<T, E>(name: Str, limit: Duration, work: fn() -> T fails E) -> T {
  start = Process.read_clock(:thread)
  answer = work()
  took = Duration.from_ms((Process.read_clock(:thread) - start) / 1_000_000)
  Console.print("{name}: {took}")
  if took > limit { fail TooSlow { name, took } }
  answer
}

// The time includes making the alphabet, and checking that the texts differ.
pub fn list<E>(
  name: Str,
  limit: Duration,
  count: Size,
  target: Target,
  alphabet: fn() -> Alphabet fails E,
) -> List<Text> {
  run(name, limit, () => checks.list(name, count, target, alphabet()))
}
