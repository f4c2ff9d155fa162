// Works out which mixtures can finish on a target, and draws among them.
import random { Rng }
import ../alphabet/alphabet { Alphabet, kinds_of, kinds_speak_for_characters }
import ../alphabet/frame { Frame }
import ../solver/amount { Amount }
import ./course { Course, Position }
import ./odds { Odds, pick }
import ./promise { Reading }
import ./reach { Reach }
import ./shuffling { shuffle }
import ./target { Target }

pub type Refusal = impossible | no_size

pub Refusal is Shown {
  fn text(self) -> Text {
    match self {
      :impossible => "no mixture of these characters can meet the target"
      :no_size => "a target needs a count of bytes, code units or characters"
    }
  }
}

// A plan only exists for a target that can be met, so drawing from one can't fail.
// Only claims read `alphabet`.
pub type Plan { course: Course, reach: Reach, alphabet: ProofOnly<Alphabet> }
  claim identical(@course.kinds, kinds_of(@alphabet))

// How many steps are guessed before the solver is asked about them.
const sprint_length = 1024

pub fn Plan.new(alphabet: Alphabet, target: Target) -> Plan fails Refusal {
  claim if succeeds {
    result.target() == target and identical(result.drawn_from(), alphabet)
  }

  claim (fails :no_size)
    == (target.bytes is none and target.code_units is none and target.characters is none)

  if not target.has_size() { fail :no_size }
  kinds = kinds_of(alphabet)
  course = Course { kinds, frame: Frame.of(alphabet, kinds), target }
  reach = Reach.of(course) else fail :impossible
  Plan { course, reach, alphabet: proof_only(alphabet) }
}

pub fn Plan.target(self) -> Target { @course.target }

pub spec fn Plan.drawn_from(self) -> Alphabet { @alphabet }

pub fn Plan.draw(self, edit rng: Rng) -> Text {
  claim if @target().bytes is some(bytes) { result.size == bytes }
  claim if @target().code_units is some(code_units) { result.utf16_size() == code_units }
  claim if @target().straddle is some(:code_point(cut)) {
    cut < result.size and not result.is_boundary(cut)
  }

  claim any reading: Reading { reading.is_valid(result, @drawn_from(), @target()) }

  kinds = @draw_kinds(edit rng)
  var text = ""

  // The reading that the last claim asks for is what each write adds.
  spec var characters: List<List<u8>> = []
  for at, kind in kinds {
    invariant text.size == @course.bytes_in(kinds[..at])
    invariant text.utf16_size() == @course.code_units_in(kinds[..at])
    invariant characters.size == at and characters.flat_map(character => character) == text.bytes
    invariant every i in 0..at { @course.has(kinds[i], characters[i]) }
    invariant every i in 0..=at {
      characters[..i].sum(earlier => earlier.size) == @course.bytes_in(kinds[..i])
    }

    invariant if @target().straddle is some(:code_point(cut)) {
      every i in 0..at {
        if @course.straddles(kinds, i) { cut < text.size and 0x80 <= text.bytes[cut] <= 0xbf }
      }
    }

    spec start = text.size
    @course.kinds[kind].write(edit text, edit rng)
    spec characters += [text.bytes[start..]]
  }

  prove every at in 1..characters.size {
    not @alphabet.forbids(characters[at - 1], characters[at])
  } by {
    kinds_speak_for_characters(
      @alphabet,
      kinds[at - 1],
      kinds[at],
      characters[at - 1],
      characters[at],
    )
  }

  prove Reading { characters }.is_valid(text, @alphabet, @target())
  text
}

fn Plan.draw_kinds(self, edit rng: Rng) -> List<Int> {
  claim @course.spends(result, @target().budget(), Amount {})
  claim every at in 1..result.size { @course.may_touch(result[at - 1], result[at]) }
  claim if @target().straddle is not none {
    any at in 0..result.size { @course.straddles(result, at) }
  }

  var position = @draw_opening(edit rng)
  pivot = position.pivot else return @draw_side(edit position, edit rng)
  head = @draw_side(edit position, edit rng)
  position = Position { ..position, side: :tail, latest: pivot }
  row = head.reversed() + [pivot] + @draw_side(edit position, edit rng)
  prove row[..head.size] == head.reversed()
  prove if @target().straddle is not none { @course.straddles(row, head.size) }
  row
}

fn Plan.draw_opening(self, edit rng: Rng) -> Position {
  claim @course.is_opening(result)

  openings = @course.openings()
  weights =
    openings.map(opening => opening.pivot.map(pivot => @course.kinds[pivot].weight) else 1.0)
  chosen = pick(weights, edit rng, at => @reach.can_finish(openings[at]))
    else panic("a plan always has a way to begin")
  openings[chosen]
}

fn Plan.draw_side(self, edit position: Position, edit rng: Rng) -> List<Int> {
  claim position.has_finished_side() and position.side == old position.side
  claim @course.spends(result, old position.budget, position.budget)
  claim @course.may_draw(old position, result)
  claim if position.side is :head { @course.bytes_in(result) == old position.budget.lead }

  start = position
  var kinds = List<Int>(), odds = Odds.new(@course, @reach, position.side)
  while not position.has_finished_side() {
    invariant @course.leads(start, kinds, position)

    for kind in @sprint(position, edit odds, edit rng) {
      position = @course.step(position, kind)
      kinds.push(kind)
    }
  }

  shuffle(@course, start, edit kinds, edit rng)
  kinds
}

// Guesses many steps, and returns those before the first dead end. Asking the solver costs far more
// than a guess does, and if a text can finish from one position, it could from all the earlier
// ones.
fn Plan.sprint(self, start: Position, edit odds: Odds, edit rng: Rng) -> List<Int> {
  var kinds = List<Int>(), reached = List<Position>(), position = start
  while kinds.size < sprint_length
      and not position.has_finished_side()
      and not position.is_overspent() {
    kind = odds.guess(position, edit rng) else break
    position = @course.step(position, kind)
    kinds.push(kind)
    reached.push(position)
  }

  // A step that was set aside may be the only way on.
  if kinds.is_empty() { return [@next_kind(start, edit rng)] }
  if @reach.can_finish(position) { return kinds }

  safe = reached.partition_point(each => @reach.can_finish(each))
  odds.note_failure(if safe == 0 { start.latest } else { some(kinds[safe - 1]) }, kinds[safe])
  kinds.truncate(safe)
  kinds
}

// Picks by weight among the kinds after which the text can still finish on target.
fn Plan.next_kind(self, position: Position, edit rng: Rng) -> Int {
  pick(@course.kinds.map(kind => kind.weight), edit rng, kind => {
    @course.can_add(position.side, position.latest, kind)
      and @reach.can_finish(@course.step(position, kind))
  }) else panic("a draw always has a way to finish")
}
