// The plain version of physics/octree.stet.

import /physics/boxes { Bounds }
import ./bounds { union }
import /physics/matter { Vector }

const leaf_capacity = 32

// A cell holds the points at `order[start..end]`, and `bounds` is the least box around them.
pub data Cell {
  start: Size,
  end: Size,
  bounds: Bounds,
  // The first cell that isn't this one or inside it. A walk goes there to skip this cell.
  after: Size,
}

pub type Octree {
  // The points' indexes, arranged so that each cell's are together.
  pub readonly order: List<Size>,
  // Each cell is followed by those inside it, so a walk needs no stack however deep the tree is.
  pub readonly cells: List<Cell>,
  // Where the leaves are in `cells`.
  pub readonly leaves: List<Size>,
}

pub fn Octree.new(points: [Vector]) -> Octree {
  var order: List<Size> = List.filled_by(points.size, i => i), scratch = copy order
  var cells = List<Cell>(), leaves = List<Size>(), pending = List<(Size, Size)>()
  if not points.is_empty() { pending.push((0, points.size)) }
  while pending.pop() is some((start, end)) {
    var bounds = Bounds.at(points[order[start]])
    for index in order[start..end] { bounds = union(bounds, Bounds.at(points[index])) }
    cells.push(Cell { start, end, bounds, after: cells.size + 1 })

    // Points that coincide can't be told apart, so they share a leaf however many there are.
    if end - start <= leaf_capacity or bounds.low == bounds.high {
      leaves.push(cells.size - 1)
      continue
    }

    edges = sort_by_octant(points, split_point(bounds), edit order[start..end], edit scratch)
    for octant in reverse 0..8 {
      if edges[octant] < edges[octant + 1] {
        pending.push((start + edges[octant], start + edges[octant + 1]))
      }
    }
  }

  for at in reverse 0..cells.size {
    var after = at + 1
    while after < cells.size and cells[after].start < cells[at].end { after = cells[after].after }
    cells[at].after = after
  }

  Octree { order, cells, leaves }
}

pub fn Octree.is_leaf(self, at: Size) -> Bool { @cells[at].after == at + 1 }

// Returns where to cut a box. A side that's under half the longest is left whole, since slicing a
// thin disk into layers would double the cells without making them any smaller.
fn split_point(bounds: Bounds) -> Vector {
  shortest_cut = bounds.longest_side() / 2.0
  Vector {
    x: cut(bounds.low.x, bounds.high.x, shortest_cut),
    y: cut(bounds.low.y, bounds.high.y, shortest_cut),
    z: cut(bounds.low.z, bounds.high.z, shortest_cut),
  }
}

// Points above the cut are parted from the rest, so a cut at `high` parts nothing.
fn cut(low: F64, high: F64, shortest_cut: F64) -> F64 {
  if high - low < shortest_cut { return high }

  // Between neighboring floats, the middle can round up to `high`.
  middle = (low + high) / 2.0
  if middle < high { middle } else { low }
}

fn octant_of(point: Vector, center: Vector) -> Int {
  Int(point.x > center.x) + 2 * Int(point.y > center.y) + 4 * Int(point.z > center.z)
}

// Sorts the indexes by counting, and returns where each octant's begin and end.
fn sort_by_octant(
  points: [Vector],
  center: Vector,
  edit indexes: [Size],
  edit scratch: [Size],
) -> [Int; 9] {
  var edges = [0; 9]
  for index in indexes { edges[octant_of(points[index], center) + 1] += 1 }
  for octant in 0..8 { edges[octant + 1] += edges[octant] }

  var next = copy edges
  for index in indexes {
    octant = octant_of(points[index], center)
    scratch[next[octant]] = index
    next[octant] += 1
  }

  indexes.copy_from(scratch[..indexes.size])
  edges
}
