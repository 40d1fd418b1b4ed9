// Adds up the pulls on a few bodies side by side, one in each lane of a vector. Most of a run's
// time is spent here.
//
// A pull needs a square root and a division, and a core has one slow unit for both. So that unit
// takes every other source, and the multipliers work out the rest meanwhile (rounding.stet). The
// answers are the same to the bit.

import cpu/simd512
import ./quads { Quad }
import ./rounding
import ./shells
import ./views { Source, View, least_sources }

// Within this, distances stay in the range that rounding.stet needs.
pub const largest_coordinate = 1e59

pub const widest_row = 8

// Sets the first of `pulls` to the pull on each target.
pub simd fn sum_pulls(targets: [Source], sources: [Source], view: View, edit pulls: [Quad]) {
  require 1 <= targets.size <= widest_row, pulls.size == widest_row

  simd512.enable()
  if targets.size > 4 {
    sum_row<8>(targets, sources, view, edit pulls)
  } else if targets.size > 2 {
    sum_row<4>(targets, sources, view, edit pulls)
  } else {
    sum_row<2>(targets, sources, view, edit pulls)
  }
}

inline fn sum_row<n>(targets: [Source], sources: [Source], view: View, edit pulls: [Quad]) {
  (lanes, seen) = (Targets<n>.new(targets), Seen { sources, picks: view.picks() })
  var sum = Sum<n>.zero(), is_done = false
  if view.allows_quick_sum and lanes.is_clear_of(sources, view.nearby) {
    sum = if n > 2 { lanes.sum_whole_pulls(seen) } else { lanes.sum_by_divider(seen) }
    is_done = sum.is_certain()
  }

  if not is_done { sum = lanes.sum_shared_pulls(seen) }
  for k in 0..n { pulls[k] = [sum.x[k], sum.y[k], sum.z[k], 0.0] }
}

// Up to n targets, one in each lane. Spare lanes repeat the last one.
data Targets<n> { x: [F64; n], y: [F64; n], z: [F64; n], inverse_shell_squared: [F64; n] }

inline fn Targets.new(targets: [Source]) -> Targets<n> {
  var x = [0.0; n], y = [0.0; n], z = [0.0; n], inverse_shell_squared = [0.0; n]
  for k in 0..n {
    target = targets[min(k, targets.size - 1)]
    (x[k], y[k], z[k]) = (target.point[0], target.point[1], target.point[2])
    inverse_shell_squared[k] = target.inverse_shell_squared
  }

  Targets { x, y, z, inverse_shell_squared }
}

// Where one source is from each target.
data Offsets<n> { x: [F64; n], y: [F64; n], z: [F64; n], squared: [F64; n] }

inline fn Targets.offsets_to(self, source: Source) -> Offsets<n> {
  var x = [0.0; n], y = [0.0; n], z = [0.0; n], squared = [0.0; n]
  for k in 0..n {
    x[k] = source.point[0] - @x[k]
    y[k] = source.point[1] - @y[k]
    z[k] = source.point[2] - @z[k]
    squared[k] = x[k] * x[k] + y[k] * y[k] + z[k] * z[k]
  }

  Offsets { x, y, z, squared }
}

// Returns the square of each target's distance from a source, in radii of their shell.
inline fn Targets.shell_ratios(self, source: Source, offsets: Offsets<n>) -> [F64; n] {
  var ratios = [0.0; n]
  for k in 0..n {
    (own, other) = (@inverse_shell_squared[k], source.inverse_shell_squared)
    ratios[k] = offsets.squared[k] * (if own < other { own } else { other })
  }

  ratios
}

// Whether each target is the only source within a shell of itself.
inline fn Targets.is_clear_of(self, sources: [Source], nearby: [(Size, Size)]) -> Bool {
  var counts = [0.0; n]
  for (start, end) in nearby {
    for source in sources[start..end] {
      ratios = @shell_ratios(source, @offsets_to(source))
      for k in 0..n {
        counts[k] += if ratios[k] < 1.0 { 1.0 } else { 0.0 }
      }
    }
  }

  var others = 0
  for k in 0..n { others |= Int(counts[k] != 1.0) }
  others == 0
}

// `doubt` isn't 0 where a term may have been rounded the wrong way.
data Sum<n> { x: [F64; n], y: [F64; n], z: [F64; n], doubt: [F64; n] }

inline fn Sum.zero() -> Sum<n> {
  Sum { x: [0.0; n], y: [0.0; n], z: [0.0; n], doubt: [0.0; n] }
}

inline fn Sum.add(edit self, offsets: Offsets<n>, scale: [F64; n]) {
  for k in 0..n {
    @x[k] += offsets.x[k] * scale[k]
    @y[k] += offsets.y[k] * scale[k]
    @z[k] += offsets.z[k] * scale[k]
  }
}

inline fn Sum.is_certain(self) -> Bool {
  var doubts = 0
  for k in 0..n { doubts |= Int(@doubt[k] != 0.0) }
  doubts == 0
}

// The sources that a view picks.
data Seen { sources: [Source], picks: [Int] }

inline fn Seen.at(self, at: Int) -> read Source { @sources[@picks[at]] }

// Sums any sources, leaving out the share that a close pair gets in shorter steps.
inline fn Targets.sum_shared_pulls(self, seen: Seen) -> Sum<n> {
  var sum = Sum<n>.zero()
  for pick in seen.picks {
    source = seen.sources[pick]
    offsets = @offsets_to(source)
    ratios = @shell_ratios(source, offsets)
    var scale = [0.0; n]
    for k in 0..n {
      (squared, share) = (offsets.squared[k], shells.outer_share(ratios[k]))
      scale[k] = if share > 0.0 { share * source.mass() / (squared * squared.sqrt()) } else { 0.0 }
    }

    sum.add(offsets, scale)
  }

  sum
}

// Sums sources that are outside the targets' shells, or are the targets. With two lanes, the
// divider is quick enough to take them all.
inline fn Targets.sum_by_divider(self, seen: Seen) -> Sum<n> {
  var sum = Sum<n>.zero()
  for pick in seen.picks {
    source = seen.sources[pick]
    offsets = @offsets_to(source)
    var scale = [0.0; n]
    for k in 0..n {
      squared = above_zero(offsets.squared[k])
      scale[k] = source.mass() / (squared * squared.sqrt())
    }

    sum.add(offsets, scale)
  }

  sum
}

// Does the same for an even number of sources, with half of them on the multipliers.
//
// The work on two sources is too long a chain for the processor to overlap with the next two. So
// each pass takes four pairs of sources through one stage each.
inline fn Targets.sum_whole_pulls(self, seen: Seen) -> Sum<n> {
  require seen.picks.size >= least_sources

  var sum = Sum<n>.zero()
  var cubes = @squares_to(seen, 0).estimate().cubes()
  var estimates = @squares_to(seen, 2).estimate()
  var squares = @squares_to(seen, 4)
  for at in least_sources..seen.picks.size - 1 by 2 {
    next = (@squares_to(seen, at), squares.estimate(), estimates.cubes())
    @add_pair(seen, at - 6, cubes, edit sum)
    (squares, estimates, cubes) = next
  }

  @add_pair(seen, seen.picks.size - 6, cubes, edit sum)
  @add_pair(seen, seen.picks.size - 4, estimates.cubes(), edit sum)
  @add_pair(seen, seen.picks.size - 2, squares.estimate().cubes(), edit sum)
  sum
}

// These three are the stages of two sources' distances. The first source is the divider's, and the
// second is the multipliers'.
data Squares<n> { first: [F64; n], second: [F64; n] }

data Estimates<n> {
  squares: Squares<n>,
  first_root: [F64; n],
  rough_root: [F64; n],
  inverse_root: [F64; n],
}

data Cubes<n> { first: [F64; n], second: [F64; n], rough_inverse: [F64; n], doubt: [F64; n] }

inline fn Targets.squares_to(self, seen: Seen, at: Int) -> Squares<n> {
  var first = @offsets_to(seen.at(at)).squared, second = @offsets_to(seen.at(at + 1)).squared
  for k in 0..n {
    (first[k], second[k]) = (above_zero(first[k]), above_zero(second[k]))
  }

  Squares { first, second }
}

// This only changes a target's distance from itself, since no shell is so small. Its pull is then 0
// times a finite number.
inline fn above_zero(square: F64) -> F64 {
  if square > rounding.least_square { square } else { rounding.least_square }
}

inline fn Squares.estimate(self) -> Estimates<n> {
  var first_root = [0.0; n], rough_root = [0.0; n], inverse_root = [0.0; n]
  for k in 0..n {
    first_root[k] = @first[k].sqrt()
    (rough_root[k], inverse_root[k]) = rounding.estimate_root(@second[k])
  }

  Estimates { squares: self, first_root, rough_root, inverse_root }
}

inline fn Estimates.cubes(self) -> Cubes<n> {
  var first = [0.0; n], second = [0.0; n], rough_inverse = [0.0; n], doubt = [0.0; n]
  for k in 0..n {
    (square, inverse) = (@squares.second[k], @inverse_root[k])
    (root, other) = rounding.bracket_root(square, @rough_root[k], inverse)
    first[k] = @squares.first[k] * @first_root[k]
    second[k] = square * root
    rough_inverse[k] = inverse * inverse * inverse
    doubt[k] = root - other
  }

  Cubes { first, second, rough_inverse, doubt }
}

// Working the offsets out again is faster than keeping them through the stages.
inline fn Targets.add_pair(self, seen: Seen, at: Int, cubes: Cubes<n>, edit sum: Sum<n>) {
  (first, second) = (seen.at(at), seen.at(at + 1))
  var first_scale = [0.0; n], second_scale = [0.0; n]
  for k in 0..n {
    (scale, other) =
      rounding.bracket_quotient(second.mass(), cubes.second[k], cubes.rough_inverse[k])
    (first_scale[k], second_scale[k]) = (first.mass() / cubes.first[k], scale)
    doubt = cubes.doubt[k].mul_add(cubes.doubt[k], sum.doubt[k])
    sum.doubt[k] = if scale != other { 1.0 } else { doubt }
  }

  sum.add(@offsets_to(first), first_scale)
  sum.add(@offsets_to(second), second_scale)
}
