// The end of a text may take hundreds of guesses from one spot, so their wheel is kept and not
// loaded for each. This only saves time, and no seed depends on it. So long as it's told of each
// change to the weights, it picks just as a fresh wheel would.
import random { Rng }
import ./wheel { Wheel }

// All that a guess's weights depend on, until one of them is changed.
internal data Spot { latest: Int?, is_late: Bool }

// If `loaded_for` has a spot, `wheel` is as it would be if it had just been loaded for that spot.
internal type KeptWheel { wheel: Wheel = Wheel.new(), loaded_for: Spot? = none }

internal fn KeptWheel.new() -> KeptWheel { KeptWheel {} }

// Picks as `Wheel.pick` does. `load` gives a wheel the spot's weights.
internal fn KeptWheel.pick(
  edit self,
  spot: Spot,
  load: fn(edit Wheel),
  edit rng: Rng,
  can_finish: fn(Int) -> Bool,
) -> Int? {
  if @loaded_for != spot { load(edit @wheel) }

  var is_whole = true
  choice = @wheel.pick(edit rng, kind => {
    is_taken = can_finish(kind)
    if not is_taken { is_whole = false }
    is_taken
  })

  @loaded_for = if is_whole { spot } else { none }
  choice
}

// Tells it that `kind` now weighs nothing after `latest`, whether it's early or late.
internal fn KeptWheel.remove(edit self, latest: Int?, kind: Int) {
  if @loaded_for is some(spot) and spot.latest == latest { @wheel.remove(kind) } else { @forget() }
}

// Tells it that any weight may have changed.
internal fn KeptWheel.forget(edit self) { @loaded_for = none }
