import random { Rng }
import ./matter { Vector }
import /tests/draws { normal_vector }
import /tests/plain/bounds { gap_squared }

fn any_path(edit rng: Rng, from: Vector) -> Bounds {
  Bounds.swept(from, from + normal_vector(edit rng) * rng.float(), 0.1 * rng.float())
}

// This is enough for three levels.
type Count = Int where 1 <= it <= 300

test "the neighbors are those that trying every pair finds, even after paths change" (
  seed: u32,
  earlier_count: Count,
  count: Count,
) {
  var rng = random.new(seed), paths = Paths.new()
  var boxes = List.filled_by(count, _ => any_path(edit rng, normal_vector(edit rng)))
  paths.rebuild(earlier_count, _ => ([-9.0; 4], [9.0; 4]))
  paths.rebuild(count, slot => (quad(boxes[slot].low, 0.0), quad(boxes[slot].high, 0.0)))
  for _ in 0..10 {
    slot = rng.below(count)
    boxes[slot] = any_path(edit rng, normal_vector(edit rng) * 2.0)
    paths.reroute(Slot(slot), boxes[slot])
  }

  var found = List<Slot>(), pairs = List<(Slot, Slot)>(), expected_pairs = List<(Slot, Slot)>()
  for slot, box in boxes {
    paths.find_neighbors(Slot(slot), edit found)
    var expected = List<Slot>()
    for other in 0..count {
      // A gap that's lost in rounding may count or not.
      gap = gap_squared(box, boxes[other]).sqrt()
      if other != slot and (gap == 0.0 or (gap < 1e-5 and found.has(Slot(other)))) {
        expected.push(Slot(other))
      }
    }

    expect found == expected
    for other in expected {
      if other > Slot(slot) and other % 5 != 0 { expected_pairs.push((Slot(slot), other)) }
    }
  }

  paths.find_pairs(edit pairs, (_, other) => other % 5 != 0)
  expect pairs == expected_pairs
}

test "boxes that only share a face are neighbors, in any units and far from the origin" {
  (unit, start) = (each(1e-50, 0.1, 1e100), each(0.0, 1e12))
  var paths = Paths.new(), pairs = List<(Slot, Slot)>()
  paths.rebuild(40, slot => ([(start + F64(slot)) * unit; 4], [(start + F64(slot + 1)) * unit; 4]))
  paths.find_pairs(edit pairs, (_, _) => true)
  expect pairs == List<(Slot, Slot)>.filled_by(39, slot => (Slot(slot), Slot(slot + 1)))
}
