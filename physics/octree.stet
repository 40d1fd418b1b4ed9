// Sorts points into nested cells. Gravity and the search for collisions each keep their own facts
// about the cells, in lists that run parallel to `cells`.

import ./boxes { Bounds, greater, lesser }
import ./lists { resize }
import ./matter { Vector }
import ./population { Quad, vector_of }

// Larger leaves mean fewer walks of the tree, and more pairs to sum. Changing this changes every
// run's answers.
const leaf_capacity = 32

// A cell holds the points at `order[start..end]`, and `bounds` is the least box around them.
pub data Cell {
  start: Size,
  end: Size,
  bounds: Bounds,
  // The first cell that isn't this one or inside it. A walk goes there to skip this cell.
  after: Size,
}

// A tree is rebuilt in place, so that a step needn't allocate.
pub type Octree {
  // The points' indexes, arranged so that each cell's are together. A leaf's are in rising order.
  pub readonly order: List<Size> = [],
  // Each cell is followed by those inside it, so a walk needs no stack however deep the tree is.
  pub readonly cells: List<Cell> = [],
  // Where the leaves are in `cells`.
  pub readonly leaves: List<Size> = [],
  // Cells that are yet to be added, with the next one last.
  pending: List<Cell> = [],
  // For the cell that's being split, each point's index times 8, plus its octant.
  labels: List<Int> = [],
}

pub fn Octree.new() -> Octree { Octree {} }

pub simd fn Octree.rebuild(edit self, points: [Quad]) {
  @cells.clear()
  @leaves.clear()
  resize(edit @order, points.size, 0)
  @labels.grow_to(points.size, 0)
  if points.is_empty() { return }

  var whole = Extent {}
  for point in points { whole.add(point) }
  for i, edit index in @order { index = i }
  @pending.push(Cell { start: 0, end: points.size, bounds: whole.bounds(), after: 0 })
  while @pending.pop() is some(cell) {
    @cells.push(Cell { ..cell, after: @cells.size + 1 })

    // Points that coincide can't be told apart, so they share a leaf however many there are.
    if cell.end - cell.start <= leaf_capacity or cell.bounds.low == cell.bounds.high {
      @leaves.push(@cells.size - 1)
    } else {
      split(cell, points, edit @order[cell.start..cell.end], edit @labels, edit @pending)
    }
  }

  for at in reverse 0..@cells.size {
    var after = at + 1
    while after < @cells.size and @cells[after].start < @cells[at].end {
      after = @cells[after].after
    }

    @cells[at].after = after
  }
}

pub fn Octree.is_leaf(self, at: Size) -> Bool { @cells[at].after == at + 1 }

// The least box around some points.
data Extent { low: Quad = [F64.infinity(); 4], high: Quad = [-F64.infinity(); 4] }

inline fn Extent.add(edit self, point: Quad) {
  var low = @low, high = @high
  for k in 0..4 {
    low[k] = lesser(low[k], point[k])
    high[k] = greater(high[k], point[k])
  }

  (@low, @high) = (low, high)
}

inline fn Extent.bounds(self) -> Bounds { Bounds { low: vector_of(@low), high: vector_of(@high) } }

// Sorts a cell's indexes into octants by counting, and pushes a cell for each that isn't empty.
inline fn split(
  cell: Cell,
  points: [Quad],
  edit indexes: [Size],
  edit scratch: [Int],
  edit pending: List<Cell>,
) {
  middle = split_point(cell.bounds)
  center = [middle.x, middle.y, middle.z, F64.infinity()]
  edit labels = scratch[..indexes.size]
  var counts = [0; 8], extents = [Extent {}; 8]
  for i, index in indexes {
    point = points[index]
    var above: u32 = 0
    for k in 0..4 {
      above |= if point[k] > center[k] { u32(1) << k } else { 0 }
    }

    octant = Int(above & 7)
    labels[i] = index * 8 + octant
    counts[octant] += 1
    extents[octant].add(point)
  }

  var next = [0; 8], end = indexes.size
  for octant in reverse 0..8 {
    start = end - counts[octant]
    if start < end {
      bounds = extents[octant].bounds()
      pending.push(Cell { start: cell.start + start, end: cell.start + end, bounds, after: 0 })
    }

    (next[octant], end) = (start, start)
  }

  for label in labels {
    indexes[next[label & 7]] = label >> 3
    next[label & 7] += 1
  }
}

// Returns where to cut a box. A side that's under half the longest is left whole, since slicing a
// thin disk into layers would double the cells without making them any smaller.
fn split_point(bounds: Bounds) -> Vector {
  shortest_cut = bounds.longest_side() / 2.0
  Vector {
    x: cut(bounds.low.x, bounds.high.x, shortest_cut),
    y: cut(bounds.low.y, bounds.high.y, shortest_cut),
    z: cut(bounds.low.z, bounds.high.z, shortest_cut),
  }
}

// Points above the cut are parted from the rest, so a cut at `high` parts nothing.
fn cut(low: F64, high: F64, shortest_cut: F64) -> F64 {
  if high - low < shortest_cut { return high }

  // Between neighboring floats, the middle can round up to `high`.
  middle = (low + high) / 2.0
  if middle < high { middle } else { low }
}
