import ../alphabet/alphabet { Alphabet }
import ../alphabet/frame { Frame }
import ../alphabet/rules { Rule }
import ../test/support/supplied { clusters }
import ./target { Target }

const menu: List<Text> = ["a", "b", "é", "中", "😀"]

type Slot = Int where 0 <= it < 5

// A text of these sizes has little room, so many of its steps fail.
fn tight_course(pairs: [(Slot, Slot)], characters: Size, extra_bytes: Size) -> Course {
  forbidden = pairs.map(((a, b)) => Rule.never_before(:cluster(menu[a]), :cluster(menu[b])))
  alphabet = Alphabet.new(clusters(menu), forbidden)
  frame = Frame.of(alphabet, [], []) else panic("there are no fixed parts")
  Course { frame: Frozen.of(frame), target: Target { bytes: characters + extra_bytes, characters } }
}

test "keeping the wheel changes no guess" (
  pairs: [(Slot, Slot); 4],
  characters: u8,
  extra_bytes: u8,
  seed: Int,
) {
  course = tight_course(pairs, characters, extra_bytes)
  reach = Reach.of(course) else return
  var kept = Odds.new(course, reach, :tail), reloaded = Odds.new(course, reach, :tail)
  var rng = random.new(seed), twin = random.new(seed), memo = Memo.new()
  var position = course.openings()[0]
  while not position.has_finished_side() {
    reloaded.wheel.forget()
    guess = kept.guess(position, edit memo, edit rng)
    expect guess == reloaded.guess(position, edit memo, edit twin) and rng.next() == twin.next()

    kind = guess else break
    next = course.step(position, kind)
    if reach.can_finish(next, edit memo) {
      position = next
    } else {
      kept.note_failure(position.latest, kind)
      reloaded.note_failure(position.latest, kind)
    }
  }
}
