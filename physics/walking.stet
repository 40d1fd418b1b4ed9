// Chooses what pulls on each leaf of the tree: a summary of each cell that looks small from there,
// and all other bodies singly.

import cpu/simd512
import ./boxes { Bounds, greater, lesser }
import ./lists { each_bit, resize }
import ./octree { Cell, Octree }
import ./population { Population }
import ./quads { Quad }
import ./summing
import ./views { Source, View }

// A cell is nearby within a little more than a shell, since rounding can put its center of mass
// outside its bounds. These are squares of distances, in radii of a shell.
const nearby_ratio_squared = 1.1
const stray_ratio_squared = 1e-4

// A tree's bodies and cells, laid out for the walks.
pub type Scene {
  // The bodies in the tree's order, then a summary of each cell, and then a blank.
  pub readonly sources: List<Source> = [],
  pub readonly rows: List<Row> = [],
  spans: List<Span> = [],
  outlines: List<Outlines> = [],
  // For each cell, the sum of its bodies' masses times their positions, and then their mass.
  moments: List<Quad> = [],
  allows_quick_sum: Bool = true,
}

// A few bodies of one leaf, whose pulls are summed side by side.
pub data Row { leaf: Size, start: Size, end: Size }

// The part of a `Cell` that a walk reads.
data Span { start: Size, end: Size, after: Size }

// What decides whether to open each of eight cells.
data Outlines {
  low_x: [F64; 8] = [0.0; 8],
  low_y: [F64; 8] = [0.0; 8],
  low_z: [F64; 8] = [0.0; 8],
  high_x: [F64; 8] = [0.0; 8],
  high_y: [F64; 8] = [0.0; 8],
  high_z: [F64; 8] = [0.0; 8],
  side_squared: [F64; 8] = [0.0; 8],
  inverse_shell_squared: [F64; 8] = [0.0; 8],
  // A bit for each cell that's inside this one, among its block of 64.
  inside: [u64; 8] = [0; 8],
}

pub fn Scene.new() -> Scene { Scene {} }

pub simd fn Scene.rebuild(edit self, tree: Octree, members: Population) {
  (count, cells) = (tree.order.size, tree.cells[..])
  resize(edit @sources, count + cells.size + 1, views.blank)
  edit sources = @sources[..]
  for slot, index in tree.order {
    sources[slot] = Source {
      point: members.points[index],
      inverse_shell_squared: members.traits[index].inverse_shell_squared,
    }
  }

  sources[count + cells.size] = views.blank
  @moments.grow_to(cells.size, [0.0; 4])
  are_centered = summarize(tree, sources[..count], edit @moments, edit sources[count..])
  @allows_quick_sum =
    are_centered and cells.first_items(1).all(root => has_summable_coordinates(root.bounds))

  @rows.clear()
  for leaf in tree.leaves {
    for start in cells[leaf].start..cells[leaf].end by summing.widest_row {
      @rows.push(Row { leaf, start, end: min(start + summing.widest_row, cells[leaf].end) })
    }
  }

  resize(edit @spans, cells.size, Span { start: 0, end: 0, after: 0 })
  @outlines.grow_to(cells.size.ceil_div(8), Outlines {})
  for at, cell in cells {
    @spans[at] = Span { start: cell.start, end: cell.end, after: cell.after }
    @outlines[at / 8].set(at, cell, @sources[count + at].inverse_shell_squared)
  }
}

// Sets the summary of each cell but the root, which is never far from a leaf. Returns whether all
// their centers are in their bounds, or almost.
inline fn summarize(
  tree: Octree,
  bodies: [Source],
  edit moments: [Quad],
  edit summaries: [Source],
) -> Bool {
  var are_centered = true
  for at in reverse 1..tree.cells.size {
    cell = tree.cells[at]
    var sum = [0.0; 4], widest = F64.infinity(), start = cell.start
    if not tree.is_leaf(at) {
      // The bodies are added one by one, so the sum can go on from the first child's.
      (sum, widest) = (moments[at + 1], summaries[at + 1].inverse_shell_squared)
      start = tree.cells[at + 1].end
    }

    for body in bodies[start..cell.end] {
      for k in 0..4 {
        sum[k] += (if k < 3 { body.point[k] } else { 1.0 }) * body.mass()
      }

      widest = lesser(widest, body.inverse_shell_squared)
    }

    var point = [0.0; 4]
    for k in 0..4 {
      point[k] = sum[k] / (if k < 3 { sum[3] } else { 1.0 })
    }

    (moments[at], summaries[at]) = (sum, Source { point, inverse_shell_squared: widest })
    are_centered =
      are_centered & (stray_squared(point, cell.bounds) * widest <= stray_ratio_squared)
  }

  are_centered
}

inline fn has_summable_coordinates(bounds: Bounds) -> Bool {
  (low, high) = (bounds.low, bounds.high)
  lesser(lesser(low.x, low.y), low.z) >= -summing.largest_coordinate
    and greater(greater(high.x, high.y), high.z) <= summing.largest_coordinate
}

inline fn stray_squared(point: Quad, bounds: Bounds) -> F64 {
  x = gap(bounds.low.x - point[0], point[0] - bounds.high.x)
  y = gap(bounds.low.y - point[1], point[1] - bounds.high.y)
  z = gap(bounds.low.z - point[2], point[2] - bounds.high.z)
  x * x + y * y + z * z
}

inline fn Outlines.set(edit self, at: Size, cell: Cell, inverse_shell_squared: F64) {
  (k, low, high) = (at % 8, cell.bounds.low, cell.bounds.high)
  (@low_x[k], @low_y[k], @low_z[k]) = (low.x, low.y, low.z)
  (@high_x[k], @high_y[k], @high_z[k]) = (high.x, high.y, high.z)
  side = cell.bounds.longest_side()
  (@side_squared[k], @inverse_shell_squared[k]) = (side * side, inverse_shell_squared)
  @inside[k] = first_bits(min(cell.after - at / 64 * 64, 64)) & ~first_bits(at % 64 + 1)
}

inline fn first_bits(count: Int) -> u64 { u64.max_value() >> (64 - count) }

// Sets the view to what pulls on a leaf. It judges a block of 64 cells at a time, and skips any
// block that's inside a far cell.
pub simd fn Scene.look_from(self, leaf: Size, opening_angle: F64, edit view: View) {
  simd512.enable()
  count = @sources.size - @spans.size - 1
  view.clear()
  view.allows_quick_sum = @allows_quick_sum
  if @spans.size == 1 { view.nearby.push((0, count)) }

  // The bodies before the slot `done` are in the view, singly or in a summary.
  var next: Size = 1, done: Size = 0
  while next < @spans.size {
    first = next - next % 64
    end = min(@spans.size, first + 64)
    var far: u64 = 0, near: u64 = 0, hidden = [u64(0); 8]
    for row in next / 8..end.ceil_div(8) {
      (far_bits, near_bits) =
        @outlines[row].judge(@outlines[leaf / 8], leaf % 8, opening_angle, edit hidden)
      far |= u64(far_bits) << (row % 8 * 8)
      near |= u64(near_bits) << (row % 8 * 8)
    }

    var unseen = ~first_bits(end - first) | ~(u64.max_value() <<% (next - first))
    for k in 0..8 { unseen |= hidden[k] }
    (far, near, next) = (far & ~unseen, near & ~unseen, end)
    each_bit(near, k => {
      (at, span) = (first + k, @spans[first + k])
      if (far >> k) & 1 == 1 {
        view.nearby.push((count + at, count + at + 1))
      } else if span.after == at + 1 {
        view.nearby.push((span.start, span.end))
      }
    })

    each_bit(far, k => {
      span = @spans[first + k]
      view.add(done, span.start, count + first + k)
      (done, next) = (span.end, max(next, span.after))
    })
  }

  view.finish(done, count, @sources.size - 1)
}

// Returns a bit for each cell that's far from the leaf in lane `own`, and for each that's nearby.
// A cell isn't far if it may hold half of a close pair, since that pull has to be shared exactly.
inline fn Outlines.judge(
  self,
  leaf: Outlines,
  own: Int,
  opening_angle: F64,
  edit hidden: [u64; 8],
) -> (u32, u32) {
  var far: u32 = 0, near: u32 = 0
  for k in 0..8 {
    x = gap(@low_x[k] - leaf.high_x[own], leaf.low_x[own] - @high_x[k])
    y = gap(@low_y[k] - leaf.high_y[own], leaf.low_y[own] - @high_y[k])
    z = gap(@low_z[k] - leaf.high_z[own], leaf.low_z[own] - @high_z[k])
    squared = x * x + y * y + z * z
    (one, other) = (@inverse_shell_squared[k], leaf.inverse_shell_squared[own])
    ratio_squared = squared * lesser(one, other)
    is_far = (@side_squared[k] < opening_angle * opening_angle * squared) & (ratio_squared >= 1.0)
    hidden[k] |= if is_far { @inside[k] } else { 0 }
    far |= if is_far { u32(1) << k } else { 0 }
    near |= if ratio_squared < nearby_ratio_squared { u32(1) << k } else { 0 }
  }

  (far, near)
}

inline fn gap(one: F64, other: F64) -> F64 { greater(greater(one, other), 0.0) }
