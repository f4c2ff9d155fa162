// Draws a row of characters that meets a course's target.
import random { Rng }
import ../alphabet/frame { kinds_speak_for_row }
import ../alphabet/row { Row }
import ../solver/amount { Amount }
import ../solver/joint { Memo }
import ./course { Course, Position }
import ./odds { Odds }
import ./promise { has_counts }
import ./reach { Reach }
import ./shuffling { shuffle }
import ./wheel { Wheel }

// `reach` has to say that the course's target can be met.
internal data Filler { course: Course, reach: Frozen<Reach> }

// How many steps are guessed before the solver is asked about them. A seed depends on this, since
// the guesses that are thrown away use random numbers too.
const sprint_length = 1024

// Returns none if no row can meet the target.
internal fn Filler.of(take course: Course) -> Filler? {
  claim if result is some(filler) { identical(filler.course, old course) }

  reach = try Reach.of(course)
  Filler { course, reach: Frozen.of(reach) }
}

internal fn Filler.draw(self, edit memo: Memo, edit rng: Rng) -> Text {
  claim any row: Row { row.text() == result.bytes and @course.is_met_by(row) }

  kinds = @draw_kinds(edit memo, edit rng)
  var text = ""

  // The row that the claim asks for is what each write adds.
  spec var characters: List<List<u8>> = []
  for at, kind in kinds {
    invariant text.size == @course.bytes_in(kinds[..at])
    invariant text.utf16_size() == @course.code_units_in(kinds[..at])
    invariant characters.size == at and characters.flat_map(character => character) == text.bytes

    // Each character is of its kind.
    invariant every i in 0..at {
      is_utf8(characters[i])
        and characters[i].size <= Size.max_items()
        and @course.has(kinds[i], characters[i])
    }

    // It starts where the kinds before it end.
    invariant every i in 0..=at {
      characters[..i].sum(earlier => earlier.size) == @course.bytes_in(kinds[..i])
    }

    invariant if @course.target.straddle is some(:code_point(cut)) {
      every i in 0..at {
        if @course.straddles(kinds, i) { cut < text.size and 0x80 <= text.bytes[cut] <= 0xbf }
      }
    }

    spec start = text.size
    @course.frame.kinds[kind].write(edit text, edit rng)
    spec characters += [text.bytes[start..]]
  }

  // Without these steps the search is long, and a caller's release may not finish it.
  spec row = Row { characters }
  proof kinds_speak_for_row(@course.frame, kinds, row)
  proof cut_kind_cuts_row(@course, kinds, row)
  prove row.text() == text.bytes and has_counts(row, @course.target)
  text
}

// The bytes that a draw would have, without the cost of writing it.
internal fn Filler.draw_size(self, edit rng: Rng) -> Int {
  var memo = Memo.new()
  @draw_kinds(edit memo, edit rng).sum(kind => @course.frame.kinds[kind].size.bytes)
}

fn Filler.draw_kinds(self, edit memo: Memo, edit rng: Rng) -> List<Int> {
  claim @course.spends(result, @course.target.budget(), Amount {})
  claim every at in 1..result.size { @course.may_touch(result[at - 1], result[at]) }
  claim if result.size == 0 {
    @course.frame.may_be_empty
  } else {
    @course.may_stop(:head, result[0]) and @course.may_stop(:tail, result[result.size - 1])
  }

  claim if @course.target.straddle is not none {
    any at in 0..result.size { @course.straddles(result, at) }
  }

  var position = @draw_opening(edit memo, edit rng)
  pivot = position.pivot else return @draw_side(edit position, edit memo, edit rng)
  head = @draw_side(edit position, edit memo, edit rng)
  position = Position { ..position, side: :tail, latest: pivot }
  tail = @draw_side(edit position, edit memo, edit rng)

  // Without this step the search is long, and a caller's release may not finish it.
  proof sides_add_up(@course, head, pivot, tail)
  kinds = head.reversed() + [pivot] + tail
  prove kinds[..head.size] == head.reversed()
  prove if @course.target.straddle is not none { @course.straddles(kinds, head.size) }
  kinds
}

fn Filler.draw_opening(self, edit memo: Memo, edit rng: Rng) -> Position {
  claim @course.is_opening(result)

  openings = @course.openings()
  var wheel = Wheel.of(openings.map(opening => @course.weight_of(opening)))
  chosen = wheel.pick(edit rng, at => @reach.can_finish(openings[at], edit memo))
    else panic("a plan always has a way to begin")
  openings[chosen]
}

fn Filler.draw_side(self, edit position: Position, edit memo: Memo, edit rng: Rng) -> List<Int> {
  claim position.has_finished_side() and position.side == old position.side
  claim @course.spends(result, old position.budget, position.budget)
  claim @course.may_draw(old position, result) and @course.may_finish(old position, result)
  claim if position.side is :head { @course.bytes_in(result) == old position.budget.lead }

  start = position
  var kinds = List<Int>(), odds = Odds.new(@course, @reach, position.side)
  while not position.has_finished_side() {
    invariant @course.leads(start, kinds, position)

    for kind in @sprint(position, edit odds, edit memo, edit rng) {
      position = @course.step(position, kind)
      kinds.push(kind)
    }
  }

  if not @course.can_end(position.side, position.latest) {
    panic("a side only finishes where it may end")
  }

  shuffle(@course, start, edit kinds, edit rng)
  kinds
}

// Guesses many steps, and returns those before the first dead end. Asking the solver costs far more
// than a guess does, and if a text can finish from one position, it could from all the earlier
// ones.
fn Filler.sprint(
  self,
  start: Position,
  edit odds: Odds,
  edit memo: Memo,
  edit rng: Rng,
) -> List<Int> {
  var kinds = List<Int>(), reached = List<Position>(), position = start
  while kinds.size < sprint_length
      and not position.has_finished_side()
      and not position.is_overspent() {
    kind = odds.guess(position, edit memo, edit rng) else break
    position = @course.step(position, kind)
    kinds.push(kind)
    reached.push(position)
  }

  // A step that was set aside may be the only way on.
  if kinds.is_empty() { return [@next_kind(start, edit memo, edit rng)] }
  if @reach.can_finish(position, edit memo) { return kinds }

  safe = reached.partition_point(each => @reach.can_finish(each, edit memo))
  odds.note_failure(if safe == 0 { start.latest } else { some(kinds[safe - 1]) }, kinds[safe])
  kinds.truncate(safe)
  kinds
}

// Picks by weight among the kinds after which the text can still finish on target.
fn Filler.next_kind(self, position: Position, edit memo: Memo, edit rng: Rng) -> Int {
  var wheel = Wheel.of(@course.frame.kinds.map(kind => kind.weight))
  wheel.pick(edit rng, kind => @can_go_on(position, kind, edit memo))
    else panic("a draw always has a way to finish")
}

// Whether this kind may be drawn next, and the text can still finish on target after it.
internal fn Filler.can_go_on(self, position: Position, kind: Int, edit memo: Memo) -> Bool {
  @course.can_add(position.side, position.latest, kind)
    and @reach.can_finish(@course.step(position, kind), edit memo)
}

// The rest is for proofs.

proof fn cut_kind_cuts_row(course: Course, kinds: [Int], row: Row) {
  require row.characters.size == kinds.size
  require every at in 0..=kinds.size { row.start_of(at) == course.bytes_in(kinds[..at]) }
  claim if course.target.straddle is some(straddle) {
    every at in 0..kinds.size {
      if course.straddles(kinds, at) { row.cuts_a_character(straddle.boundary()) }
    }
  }

  prove every at in 0..kinds.size {
    row.start_of(at + 1) == row.start_of(at) + row.characters[at].size
  }
}

proof fn sides_add_up(course: Course, head: [Int], pivot: Int, tail: [Int]) {
  spec kinds = head.reversed() + [pivot] + tail

  claim course.bytes_in(kinds)
    == course.bytes_in(head) + course.bytes_in([pivot]) + course.bytes_in(tail)
  claim course.code_units_in(kinds)
    == course.code_units_in(head) + course.code_units_in([pivot]) + course.code_units_in(tail)
}
