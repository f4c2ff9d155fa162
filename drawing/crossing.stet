// With no count of bytes, the suffix has no fixed place. The boundary may then fall inside a drawn
// character, or at one of many places in the suffix, and each of those gives the drawn part a size.
//
// Picking a place at random would force a mixture that ignores the weights. So a trial row is drawn
// without the straddle, and the place is the one that comes nearest to it.
import random { Rng }
import ../alphabet/frame { Frame }
import ./course { Course }
import ./filler { Filler }
import ./reach { Reach }
import ./remainder { Remainder }
import ./target { Target }

// `across` puts a drawn character across the boundary, if one can go there. `reach` is for the rows
// that have one of the remainder's sizes instead.
internal type Crossing {
  internal readonly remainder: Remainder,
  internal readonly trial: Filler,
  across: Filler?,
  reach: Frozen<Reach>,
}
  claim if @across is some(across) {
    identical(across.course.frame, @trial.course.frame)
      and across.course.target == @remainder.target
  }

// The drawn part meets the remainder's own target, or has one of its sizes. No text comes from two
// ways, since each gives it a different count of bytes.
internal type Way = plain | sized(Size)

// Returns none if the drawn part can have none of the remainder's sizes.
internal fn Crossing.of(frame: Frozen<Frame>, remainder: Remainder) -> Crossing? {
  claim if result is some(crossing) {
    crossing.remainder == remainder and identical(crossing.trial.course.frame, frame)
  }

  largest = try remainder.sizes.max()
  trial = try Filler.of(Course { frame, target: Target { ..remainder.target, straddle: none } })
  reach = Reach.up_to(Course { frame, target: remainder.sized(largest) })
  if not remainder.sizes.any(size => reach.can_meet(remainder.sized(size))) { return none }

  across = Filler.of(Course { frame, target: remainder.target })
  Crossing { remainder, trial, across, reach: Frozen.of(reach) }
}

// Decides what goes across the boundary in one text. One of `ways` has to be open.
internal fn Crossing.choose(self, edit rng: Rng, is_open: fn(Way) -> Bool) -> Way {
  claim if result is :sized(size) { @remainder.sizes.has(size) }

  trial_size = @trial.draw_size(edit rng)
  is_past = @remainder.target.straddle is some(straddle) and straddle.boundary() < trial_size
  if is_past and @across is not none and is_open(:plain) { return :plain }

  nearest_first = @remainder.sizes.sorted_by(size => (size - trial_size).abs())
  size = nearest_first.first_where(
    each => is_open(:sized(each)) and @reach.can_meet(@remainder.sized(each))
  ) else return :plain
  :sized(size)
}

// Every way that has a text.
internal fn Crossing.ways(self) -> List<Way> {
  sizes = @remainder.sizes.filter(size => @reach.can_meet(@remainder.sized(size)))
  var ways = sizes.map(size => Way.sized(size))
  if @across is not none { ways.push(:plain) }
  ways
}

internal fn Crossing.filler(self, way: Way) -> Filler {
  claim identical(result.course.frame, @trial.course.frame)
  claim result.course.target == match way {
    :plain => @remainder.target
    :sized(size) => @remainder.sized(size)
  }

  :sized(size) = way else return @across else panic("a plain way has a filler")
  course = Course { frame: @trial.course.frame, target: @remainder.sized(size) }
  Filler { course, reach: @reach }
}
