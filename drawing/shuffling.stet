// A side is drawn by weight until its target forces its hand, which leaves all the forced
// characters at its end. Shuffling spreads them out.
import random { Rng }
import ./course { Course, Position }

// This is a Fisher-Yates shuffle that takes back any swap that makes forbidden neighbors touch, or
// puts a barred character at an end. `kinds` are those that were drawn from `start`.
internal fn shuffle(course: Course, start: Position, edit kinds: List<Int>, edit rng: Rng) {
  claim course.bytes_in(kinds) == course.bytes_in(old kinds)
  claim course.code_units_in(kinds) == course.code_units_in(old kinds)
  claim kinds.size == old kinds.size
  claim if course.may_draw(start, old kinds) { course.may_draw(start, kinds) }
  claim if course.may_finish(start, old kinds) { course.may_finish(start, kinds) }

  for at in reverse 0..kinds.size {
    other = rng.below(at + 1)
    kinds.swap(at, other)
    if not (suits_neighbors(course, start, kinds, at)
        and suits_neighbors(course, start, kinds, other)) {
      kinds.swap(at, other)
    }
  }
}

fn suits_neighbors(course: Course, start: Position, kinds: [Int], at: Int) -> Bool {
  before = if at == 0 { start.latest } else { some(kinds[at - 1]) }
  course.can_add(start.side, before, kinds[at])
    and (if at + 1 == kinds.size {
      course.can_end(start.side, kinds[at])
    } else {
      course.can_add(start.side, kinds[at], kinds[at + 1])
    })
}
