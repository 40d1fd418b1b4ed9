import random { Rng }
import vectors { vec3 }
import ./matter { Vector }
import ./samples { tree_of }

fn any_point(edit rng: Rng) -> Vector { vec3(rng.normal(), rng.normal(), rng.normal()) }

fn any_path(edit rng: Rng, from: Vector) -> Bounds {
  Bounds.swept(from, from + any_point(edit rng) * rng.float(), 0.1 * rng.float())
}

test "the neighbors are those that trying every pair finds, even after paths change" (
  seed: u32,
  size: u8,
) {
  var rng = random.new(seed)
  count = Int(size) + 1
  points = List.filled_by(count, _ => any_point(edit rng))
  tree = tree_of(points)
  var boxes = tree.order.map(index => any_path(edit rng, points[index]))
  var paths = Paths.new(tree, boxes)
  for _ in 0..10 {
    slot = rng.below(count)
    boxes[slot] = any_path(edit rng, any_point(edit rng) * 2.0)
    paths.reroute(slot, boxes[slot])
  }

  for slot, box in boxes {
    first = rng.below(2) * slot
    var found = List<Int>(), expected = List<Int>()
    paths.each_neighbor(slot, first, other => found.push(other))
    for other in first..count {
      if other != slot and box.gap_squared(boxes[other]) == 0.0 { expected.push(other) }
    }

    expect found == expected
  }
}
