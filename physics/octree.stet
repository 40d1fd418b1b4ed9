// Sorts points into nested cells. Gravity keeps its own facts about the cells, in lists that run
// parallel to `cells`, and the search for collisions uses their order.

import masks
import ./boxes { Bounds, greater, lesser }
import ./lists { each_bit, resize }
import ./matter { Vector }
import ./quads { Quad, quad, vector_of }

// Larger leaves mean fewer walks of the tree, and more pairs to sum. Changing this changes every
// run's answers.
const leaf_capacity = 32

// A cell holds the points at `order[start..end]`, and `bounds` is the least box around them.
pub data Cell {
  start: Size,
  end: Size,
  bounds: Bounds,
  // The first cell that isn't this one or inside it. A walk goes there to skip this cell.
  after: Size,
}

// A tree is rebuilt in place, so that a step needn't allocate.
pub type Octree {
  // The points' indexes, arranged so that each cell's are together. A leaf's are in rising order.
  pub readonly order: List<Size> = [],
  // Each cell is followed by those inside it, so a walk needs no stack however deep the tree is.
  pub readonly cells: List<Cell> = [],
  // Where the leaves are in `cells`.
  pub readonly leaves: List<Size> = [],
  // Cells that are yet to be added, with the next one last.
  pending: List<Cell> = [],
  // The indexes of the cell that's being split, and the octant of each.
  unsorted: List<Size> = [],
  octants: List<u8> = [],
}

pub fn Octree.new() -> Octree { Octree {} }

pub simd fn Octree.rebuild(edit self, points: [Quad]) {
  @cells.clear()
  @leaves.clear()
  resize(edit @order, points.size, 0)
  @unsorted.grow_to(points.size, 0)
  @octants.grow_to(points.size + 64, 0)
  if points.is_empty() { return }

  var whole = Extent {}
  for point in points { whole.add(point) }
  for i, edit index in @order { index = i }
  @pending.push(Cell { start: 0, end: points.size, bounds: whole.bounds(), after: 0 })
  while @pending.pop() is some(cell) {
    @cells.push(Cell { ..cell, after: @cells.size + 1 })

    // Points that coincide can't be told apart, so they share a leaf however many there are.
    if cell.end - cell.start <= leaf_capacity or cell.bounds.low == cell.bounds.high {
      @leaves.push(@cells.size - 1)
    } else {
      @split(cell, points)
    }
  }

  for at in reverse 0..@cells.size {
    var after = at + 1
    while after < @cells.size and @cells[after].start < @cells[at].end {
      after = @cells[after].after
    }

    @cells[at].after = after
  }
}

pub fn Octree.is_leaf(self, at: Size) -> Bool { @cells[at].after == at + 1 }

// The least box around some points. It's kept as two boxes that take turns, so that adding a point
// needn't wait for the last one.
data Extent {
  low: Quad = [F64.infinity(); 4],
  high: Quad = [-F64.infinity(); 4],
  other_low: Quad = [F64.infinity(); 4],
  other_high: Quad = [-F64.infinity(); 4],
}

inline fn Extent.add(edit self, point: Quad) {
  var low = @low, high = @high
  for k in 0..4 {
    (low[k], high[k]) = (lesser(low[k], point[k]), greater(high[k], point[k]))
  }

  self = Extent { low: @other_low, high: @other_high, other_low: low, other_high: high }
}

inline fn Extent.bounds(self) -> Bounds {
  var low = @low, high = @high
  for k in 0..4 {
    (low[k], high[k]) = (lesser(low[k], @other_low[k]), greater(high[k], @other_high[k]))
  }

  Bounds { low: vector_of(low), high: vector_of(high) }
}

// Sorts a cell's indexes into octants, and pushes a cell for each that isn't empty.
inline fn Octree.split(edit self, cell: Cell, points: [Quad]) {
  center = quad(split_point(cell.bounds), F64.infinity())
  size = cell.end - cell.start
  edit order = @order[cell.start..cell.end]
  edit unsorted = @unsorted[..size]
  edit octants = @octants[..size + 64]
  var occupied: u64 = 0
  for i, index in order {
    point = points[index]
    var octant: u32 = 0
    for k in 0..4 {
      octant |= if point[k] > center[k] { u32(1) << k } else { 0 }
    }

    (unsorted[i], octants[i]) = (index, u8(octant))
    occupied |= u64(1) << octant
  }

  for k in 0..64 { octants[size + k] = no_octant }
  first_child = @pending.size
  var done: Size = 0
  each_bit(occupied, octant => {
    var extent = Extent {}
    start = done
    for first in 0..size by 64 {
      block = octants[first..first + 64]
      each_bit(masks.bitmask_x64(k => block[k] == u8(octant)), k => {
        index = unsorted[first + k]
        order[done] = index
        done += 1
        extent.add(points[index])
      })
    }

    @pending.push(Cell {
      start: cell.start + start,
      end: cell.start + done,
      bounds: extent.bounds(),
      after: 0,
    })
  })

  @pending[first_child..].reverse()
}

const no_octant: u8 = 8

// Returns where to cut a box. A side that's under half the longest is left whole, since slicing a
// thin disk into layers would double the cells without making them any smaller.
fn split_point(bounds: Bounds) -> Vector {
  shortest_cut = bounds.longest_side() / 2.0
  Vector {
    x: cut(bounds.low.x, bounds.high.x, shortest_cut),
    y: cut(bounds.low.y, bounds.high.y, shortest_cut),
    z: cut(bounds.low.z, bounds.high.z, shortest_cut),
  }
}

// Points above the cut are parted from the rest, so a cut at `high` parts nothing.
fn cut(low: F64, high: F64, shortest_cut: F64) -> F64 {
  if high - low < shortest_cut { return high }

  // Between neighboring floats, the middle can round up to `high`.
  middle = (low + high) / 2.0
  if middle < high { middle } else { low }
}
