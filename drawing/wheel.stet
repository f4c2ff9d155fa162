// Picks by weight from a long list, as `Rng.weighted` does, but without reading it all each time.
import random { Rng }

// `weights` is padded with zeros to a whole number of blocks, and `totals` has the sum of each.
internal type Wheel { weights: List<F64> = [], totals: List<F64> = [] }

const block_size = 16

// Two orders of adding differ by less than this share of the sum, for each weight in it.
const rounding = 1e-15

internal fn Wheel.new() -> Wheel { Wheel {} }

internal fn Wheel.of(weights: [F64]) -> Wheel {
  var wheel = Wheel {}
  wheel.load(weights, List.filled(weights.size, true))
  wheel
}

// Replaces the wheel's choices. One that isn't open weighs 0.
internal simd fn Wheel.load(edit self, weights: [F64], open: [Bool]) {
  require open.size == weights.size

  @weights.clear()
  @weights.extend(weights)
  for at in 0..weights.size {
    weight = weights[at]
    @weights[at] = if open[at] { weight } else { 0.0 }
  }

  @weights.grow_to(weights.size.round_up(block_size), 0.0)
  @totals.clear()
  for block in 0..@weights.size / block_size { @totals.push(total_of(@weights, block)) }
}

// The block is added up afresh, since subtracting a large weight would lose the small ones.
internal fn Wheel.remove(edit self, choice: Int) {
  @weights[choice] = 0.0
  @totals[choice / block_size] = total_of(@weights, choice / block_size)
}

// Picks among the choices that `can_finish`, and removes those that it finds can't.
internal fn Wheel.pick(edit self, edit rng: Rng, can_finish: fn(Int) -> Bool) -> Int? {
  loop {
    choice = try @spin(edit rng)
    if can_finish(choice) { return choice }
    @remove(choice)
  }
}

// Testers keep seeds, so this has to give just what `Rng.weighted` would. That rounds its sums
// differently, so it's left to decide a point that's very near the edge of a choice.
fn Wheel.spin(self, edit rng: Rng) -> Int? {
  total = @totals.sum()
  if total == 0.0 { return none }

  rng_at_start = rng
  (block, in_block) = locate(@totals, rng.float() * total)
  start = block * block_size
  (at, in_choice) = locate(@weights[start..start + block_size], in_block)
  margin = total * rounding * F64(@weights.size)
  if margin < in_choice < @weights[start + at] - margin { return start + at }

  rng = rng_at_start
  rng.weighted(@weights)
}

// With the weights laid end to end, which one has the point, and how far into it that is.
fn locate(weights: [F64], point: F64) -> (Int, F64) {
  var at = 0, rest = point
  while at + 1 < weights.size and rest >= weights[at] {
    rest -= weights[at]
    at += 1
  }

  (at, rest)
}

// This adds in four lanes, which the compiler can do at once.
inline fn total_of(weights: [F64], block: Int) -> F64 {
  own = weights[block * block_size..][..block_size]
  var sums = [0.0; 4]
  for k in 0..4 { sums[k] = (own[k] + own[k + 4]) + (own[k + 8] + own[k + 12]) }
  (sums[0] + sums[2]) + (sums[1] + sums[3])
}
