// Chooses what pulls on each leaf of the tree: a summary of each cell that looks small from there,
// and all other bodies singly.

import vectors { vec3 }
import cpu/simd512
import ./boxes { Bounds }
import ./matter { Vector }
import ./octree { Octree }
import ./population { Population, Quad }
import ./summing { Source, View }

// A cell is nearby within a little more than a shell, since rounding can put its center of mass
// outside its bounds. These are squares of distances, in radii of a shell.
const nearby_ratio_squared = 1.1
const stray_ratio_squared = 1e-4

// A tree's bodies and cells, laid out for the walks.
pub type Scene {
  // The bodies, in the tree's order.
  pub readonly sources: List<Source> = [],
  groups: List<Group> = [],
  outlines: List<Outlines> = [],
  // Each body's mass times its position, and its mass. Then the same for each cell.
  moments: List<Quad> = [],
  cell_moments: List<Quad> = [],
  is_ordinary: Bool = true,
}

// A cell's bodies, taken as one.
data Group { summary: Source, start: Size, end: Size, after: Size }

// What decides whether to open each of eight cells.
data Outlines {
  low_x: [F64; 8] = [0.0; 8],
  low_y: [F64; 8] = [0.0; 8],
  low_z: [F64; 8] = [0.0; 8],
  high_x: [F64; 8] = [0.0; 8],
  high_y: [F64; 8] = [0.0; 8],
  high_z: [F64; 8] = [0.0; 8],
  side_squared: [F64; 8] = [0.0; 8],
  inverse_shell_squared: [F64; 8] = [0.0; 8],
}

const nothing = Source { position: Vector.zero(), mass: 0.0, inverse_shell_squared: 0.0 }

pub fn Scene.new() -> Scene { Scene {} }

pub simd fn Scene.rebuild(edit self, tree: Octree, members: Population) {
  points = members.points
  @sources.truncate(points.size)
  @sources.grow_to(points.size, nothing)
  @moments.grow_to(points.size, [0.0; 4])
  @groups.truncate(tree.cells.size)
  @groups.grow_to(tree.cells.size, Group { summary: nothing, start: 0, end: 0, after: 0 })
  @cell_moments.grow_to(tree.cells.size, [0.0; 4])
  @outlines.grow_to(tree.cells.size.ceil_div(8), Outlines {})
  @is_ordinary = true
  for at in reverse 0..tree.cells.size {
    cell = tree.cells[at]
    var sum = [0.0; 4], widest = F64.infinity()
    if tree.is_leaf(at) {
      for slot in cell.start..cell.end {
        index = tree.order[slot]
        point = points[index]
        inverse = members.traits[index].inverse_shell_squared
        @sources[slot] = Source {
          position: vec3(point[0], point[1], point[2]),
          mass: point[3],
          inverse_shell_squared: inverse,
        }

        var moment = [0.0; 4]
        for k in 0..4 {
          moment[k] = point[k] * (if k < 3 { point[3] } else { 1.0 })
        }

        for k in 0..4 { sum[k] += moment[k] }
        @moments[slot] = moment
        widest = if inverse < widest { inverse } else { widest }
      }
    } else if at > 0 {
      // The bodies are added one by one, so the sum can go on from the first child's.
      sum = @cell_moments[at + 1]
      for moment in @moments[tree.cells[at + 1].end..cell.end] {
        for k in 0..4 { sum[k] += moment[k] }
      }

      var child = at + 1
      while child < cell.after {
        inverse = @groups[child].summary.inverse_shell_squared
        widest = if inverse < widest { inverse } else { widest }
        child = @groups[child].after
      }
    }

    @cell_moments[at] = sum
    summary = Source {
      position: vec3(sum[0], sum[1], sum[2]) / sum[3],
      mass: sum[3],
      inverse_shell_squared: widest,
    }

    @groups[at] = Group { summary, start: cell.start, end: cell.end, after: cell.after }
    @outlines[at / 8].set(at % 8, cell.bounds, widest)
    if at > 0 {
      stray_squared = cell.bounds.gap_squared(Bounds.at(summary.position))
      @is_ordinary = @is_ordinary & (stray_squared * widest <= stray_ratio_squared)
    } else {
      farthest = (-cell.bounds.low).max(cell.bounds.high).max_abs_component()
      @is_ordinary = @is_ordinary & (farthest <= summing.largest_coordinate)
    }
  }
}

inline fn Outlines.set(edit self, k: Int, bounds: Bounds, inverse_shell_squared: F64) {
  (@low_x[k], @low_y[k], @low_z[k]) = (bounds.low.x, bounds.low.y, bounds.low.z)
  (@high_x[k], @high_y[k], @high_z[k]) = (bounds.high.x, bounds.high.y, bounds.high.z)
  side = bounds.longest_side()
  (@side_squared[k], @inverse_shell_squared[k]) = (side * side, inverse_shell_squared)
}

// Sets the view to what pulls on a leaf. It judges 64 cells at a time, and skips any such block
// that's inside a far cell.
pub simd fn Scene.look_from(self, leaf: Size, opening_angle: F64, edit view: View) {
  simd512.enable()
  view.sources.clear()
  view.nearby.clear()
  view.is_ordinary = @is_ordinary
  var next: Size = 1, done: Size = 0
  if @groups.size == 1 { view.nearby.extend(@sources) }
  while next < @groups.size {
    first = next - next % 8
    count = min(@groups.size - first, 64)
    var far: u64 = 0, near: u64 = 0
    for row in 0..count.ceil_div(8) {
      (far_bits, near_bits) =
        @outlines[first / 8 + row].judge(@outlines[leaf / 8], leaf % 8, opening_angle)
      far |= u64(far_bits) << (8 * row)
      near |= u64(near_bits) << (8 * row)
    }

    wanted = (u64.max_value() >> (64 - count)) & (u64.max_value() <<% (next - first))
    (far, near, next) = (far & wanted, near & wanted, first + count)
    while near != 0 {
      k = near.trailing_zeros()
      group = @groups[first + k]
      if (far >> k) & 1 == 1 {
        view.nearby.push(group.summary)
      } else if group.after == first + k + 1 {
        view.nearby.extend(@sources[group.start..group.end])
      }

      near &= near - 1
    }

    while far != 0 {
      group = @groups[first + far.trailing_zeros()]
      if done < group.start { view.sources.extend(@sources[done..group.start]) }
      view.sources.push(group.summary)
      done = group.end
      if group.after >= next {
        next = group.after
        break
      }

      far &= u64.max_value() <<% (group.after - first)
    }
  }

  view.sources.extend(@sources[done..])
}

// Returns a bit for each cell that's far from the leaf in lane `own`, and for each that's nearby.
// A cell isn't far if it may hold half of a close pair, since that pull has to be shared exactly.
inline fn Outlines.judge(self, leaf: Outlines, own: Int, opening_angle: F64) -> (u32, u32) {
  var far: u32 = 0, near: u32 = 0
  for k in 0..8 {
    x = gap(@low_x[k] - leaf.high_x[own], leaf.low_x[own] - @high_x[k])
    y = gap(@low_y[k] - leaf.high_y[own], leaf.low_y[own] - @high_y[k])
    z = gap(@low_z[k] - leaf.high_z[own], leaf.low_z[own] - @high_z[k])
    squared = x * x + y * y + z * z
    (one, other) = (@inverse_shell_squared[k], leaf.inverse_shell_squared[own])
    ratio_squared = squared * (if one < other { one } else { other })
    is_far = (@side_squared[k] < opening_angle * opening_angle * squared) & (ratio_squared >= 1.0)
    far |= if is_far { u32(1) << k } else { 0 }
    near |= if ratio_squared < nearby_ratio_squared { u32(1) << k } else { 0 }
  }

  (far, near)
}

inline fn gap(one: F64, other: F64) -> F64 {
  larger = if one > other { one } else { other }
  if larger > 0.0 { larger } else { 0.0 }
}
