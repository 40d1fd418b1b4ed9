// What pulls on the bodies of one leaf.

import ./quads { Quad }

// A body, or a distant cell's bodies taken as one. The shell is the widest of theirs, and is kept
// inverted to save a division for each pair.
pub data Source { point: Quad, inverse_shell_squared: F64 }

pub inline fn Source.mass(self) -> F64 { @point[3] }

// Pulls on nothing, since it has no mass.
pub const blank = Source { point: [0.0; 4], inverse_shell_squared: 1.0 }

// The sums take sources two at a time, and at least this many.
pub const least_sources = 6

// A run of indexes is written this many at a time, and what's past its end is later overwritten.
const stride = 16

// A choice of sources, by their indexes in a list.
pub type View {
  // Only the first `size` count.
  indexes: List<Int> = [],
  size: Size = 0,
  // The starts and ends of the runs that may be within a shell of the leaf's bodies, which are
  // among them.
  pub nearby: List<(Size, Size)> = [],
  // False if `nearby` may have missed some, or a coordinate is too large for the quick sum.
  pub allows_quick_sum: Bool = true,
}

pub fn View.new() -> View { View {} }

// Returns the indexes, in the order that their pulls are added.
pub inline fn View.picks(self) -> [Int] { @indexes[..@size] }

pub inline fn View.clear(edit self) {
  @size = 0
  @nearby.clear()
}

// Adds the sources from `start` to `end`, and then the one at `last`.
pub inline fn View.add(edit self, start: Size, end: Size, last: Size) {
  require start <= end

  size = @size + end - start
  if @indexes.size < size + stride { @indexes.grow_to(size + stride, 0) }
  edit indexes = @indexes[..]
  var from = start, at = @size
  loop {
    edit row = indexes[at..at + stride]
    for k in 0..stride { row[k] = from + k }
    (from, at) = (from + stride, at + stride)
    if from >= end { break }
  }

  indexes[size] = last
  @size = size + 1
}

// Adds the last sources, and as many of the blank one as the sums need.
pub inline fn View.finish(edit self, start: Size, end: Size, blank_at: Size) {
  @add(start, end, blank_at)
  @size -= @size % 2
  while @size < least_sources { @add(0, 0, blank_at) }
}
