// With no count of bytes, the suffix has no fixed place. The boundary may then fall inside a drawn
// character, or at one of many places in the suffix, and each of those gives the drawn part a size.
//
// Picking a place at random would force a mixture that ignores the weights. So a trial row is drawn
// without the straddle, and the place is the one that comes nearest to it.
import random { Rng }
import ../alphabet/frame { Frame }
import ./course { Course }
import ./filler { Filler }
import ./reach { Reach }
import ./remainder { Remainder }
import ./target { Target }

// `across` puts a drawn character across the boundary, if one can go there. `reach` is for the rows
// that have one of the remainder's sizes instead.
internal type Crossing {
  internal readonly remainder: Remainder,
  internal readonly trial: Filler,
  across: Filler?,
  reach: Frozen<Reach>,
}
  claim if @across is some(across) {
    identical(across.course.frame, @trial.course.frame)
      and across.course.target == @remainder.target
  }
  // Only `across` can have a joint, so the fillers may share a memo.
  claim @reach is :tail_only(_)

// Returns none if the drawn part can have none of the remainder's sizes.
internal fn Crossing.of(frame: Frozen<Frame>, remainder: Remainder) -> Crossing? {
  claim if result is some(crossing) {
    crossing.remainder == remainder and identical(crossing.trial.course.frame, frame)
  }

  largest = try remainder.sizes.max()
  trial = try Filler.of(Course { frame, target: Target { ..remainder.target, straddle: none } })
  reach = Reach.up_to(Course { frame, target: remainder.sized(largest) })
  if not remainder.sizes.any(size => reach.can_meet(remainder.sized(size))) { return none }

  across = Filler.of(Course { frame, target: remainder.target })
  Crossing { remainder, trial, across, reach: Frozen.of(reach) }
}

// Decides what goes across the boundary in one text. The target of one of `fillers` has to be open.
internal fn Crossing.choose(self, edit rng: Rng, is_open: fn(Target) -> Bool) -> Filler {
  claim identical(result.course.frame, @trial.course.frame)
  claim result.course.target == @remainder.target
    or any size in @remainder.sizes { result.course.target == @remainder.sized(size) }

  trial_size = @trial.draw_size(edit rng)
  is_past = @remainder.target.straddle is some(straddle) and straddle.boundary() < trial_size
  if is_past and @across is some(across) and is_open(across.course.target) { return across }

  for size in @remainder.sizes.sorted_by(each => (each - trial_size).abs()) {
    target = @remainder.sized(size)
    if is_open(target) and @reach.can_meet(target) { return @filler_before_suffix(target) }
  }

  @across else panic("one of the fillers is open")
}

// Each of these has a text, and they all give the drawn part different counts of bytes.
internal fn Crossing.fillers(self) -> List<Filler> {
  var fillers = List<Filler>()
  for size in @remainder.sizes {
    target = @remainder.sized(size)
    if @reach.can_meet(target) { fillers.push(@filler_before_suffix(target)) }
  }

  if @across is some(across) { fillers.push(across) }
  fillers
}

// For a drawn part whose size puts the suffix across the boundary.
fn Crossing.filler_before_suffix(self, target: Target) -> Filler {
  Filler { course: Course { frame: @trial.course.frame, target }, reach: @reach }
}
