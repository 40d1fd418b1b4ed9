import random
import vectors { vec3 }
import ./matter { Vector }
import ./samples { tree_of }
import /tests/plain/bounds { gap_squared }

fn expect_sound(points: [Vector]) {
  tree = tree_of(points)
  var in_leaves = List<Size>()
  for at, cell in tree.cells {
    members = tree.order[cell.start..cell.end]
    expect members.all(index => gap_squared(cell.bounds, Bounds.at(points[index])) == 0.0)

    // The cells that a skip passes over are just those inside this one.
    expect tree.cells[at..cell.after].all(
      inner => cell.start <= inner.start < inner.end <= cell.end
    )
    expect (tree.cells.get(cell.after)?.start else points.size) == cell.end
    expect tree.is_leaf(at) == tree.leaves.has(at)
    if tree.is_leaf(at) {
      expect members.size <= leaf_capacity or members.all(i => points[i] == points[members[0]])
      in_leaves.extend(members)
    }
  }

  expect in_leaves.sorted() == List<Size>.filled_by(points.size, i => i)
}

test "every point is in one leaf, and inside each cell above it" (seed: u32, count: u8) {
  var rng = random.new(seed)
  flatness = each(1.0, 0.01, 0.0)
  expect_sound(
    List.filled_by(count, _ => vec3(rng.normal(), rng.normal(), flatness * rng.normal()))
  )
}

test "points may coincide, differ in their last bit, or span every scale" {
  expect_sound(List.filled(100, vec3(1.0, 2.0, 3.0)))
  expect_sound(List.filled_by(100, i => vec3(1.0 + F64(i % 3) * F64.epsilon(), 0.0, 0.0)))
  expect_sound(List.filled_by(100, i => vec3(F64.from_bits(u64(i % 2)), 0.0, 0.0)))
  expect_sound(List.filled_by(600, i => vec3(F64(1e50).ldexp(-2 * i), 0.0, 0.0)))
}
