import random { Rng }
import ./matter { Vector }

fn any_point(edit rng: Rng) -> Vector { vec3(rng.normal(), rng.normal(), rng.normal()) }

fn any_path(edit rng: Rng, from: Vector) -> Bounds {
  Bounds.swept(from, from + any_point(edit rng) * rng.float(), 0.1 * rng.float())
}

// This is enough for three levels.
type Count = Int where 1 <= it <= 300

test "the neighbors are those that trying every pair finds, even after paths change" (
  seed: u32,
  earlier_count: Count,
  count: Count,
) {
  var rng = random.new(seed), paths = Paths.new()
  var boxes = List.filled_by(count, _ => any_path(edit rng, any_point(edit rng)))
  paths.rebuild(earlier_count, _ => Bounds.swept(Vector.zero(), Vector.zero(), 9.0))
  paths.rebuild(count, slot => boxes[slot])
  for _ in 0..10 {
    slot = rng.below(count)
    boxes[slot] = any_path(edit rng, any_point(edit rng) * 2.0)
    paths.reroute(slot, boxes[slot])
  }

  var found = List<Size>(), pairs = List<(Size, Size)>(), expected_pairs = List<(Size, Size)>()
  for slot, box in boxes {
    var expected = List<Size>()
    for other in 0..count {
      if other != slot and box.gap_squared(boxes[other]) == 0.0 { expected.push(other) }
    }

    paths.find_neighbors(slot, edit found)
    expect found == expected
    for other in expected {
      if other > slot and other % 5 != 0 { expected_pairs.push((slot, other)) }
    }
  }

  paths.find_pairs(edit pairs, (_, other) => other % 5 != 0)
  expect pairs == expected_pairs
}
