// Helpers for lists that are reused from step to step, and for the masks that vectors give.

part proofs/lists

pub inline fn resize<T: Plain>(edit items: List<T>, size: Size, filler: T) {
  items.truncate(size)
  items.grow_to(size, filler)
}

// Removes the items at these indexes, which have to be in order.
pub fn remove_all<T: Plain>(edit items: List<T>, indexes: [Size]) {
  spec are_valid = are_rising(indexes, old items.size)

  claim if are_valid {
    items.size == old items.size - indexes.size
      and every at, item in items { identical(item, (old items)[index_before(indexes, at)]) }
  }

  for gone, index in indexes {
    invariant if are_valid {
      every at in 0..(indexes.get(gone) else items.size) - gone {
        identical(items[at], (old items)[index_before(indexes[..gone], at)])
      }
    }

    invariant if are_valid {
      every at in (indexes.get(gone) else items.size)..items.size {
        identical(items[at], (old items)[at])
      }
    }

    end = indexes.get(gone + 1) else items.size
    items.copy_items(index + 1, index - gone, end - index - 1)
  }

  items.truncate(items.size - indexes.size)
}

pub spec fn are_rising(indexes: [Size], size: Int) -> Bool {
  every i, index in indexes {
    index < size and every earlier in 0..i { indexes[earlier] < index }
  }
}

// Returns where an item was, before those at these indexes were removed.
pub spec fn index_before(removed: [Size], at: Int) -> Int {
  claim at <= result <= at + removed.size
  claim if are_rising(removed, 1 << 60)
      and removed.last() is some(last)
      and at + removed.size > last {
    result == at + removed.size
  }

  last = removed.last() else return at
  index = index_before(removed[..removed.size - 1], at)
  if index >= last { index + 1 } else { index }
}

// Visits the place of each bit that's set, from the lowest.
pub inline fn each_bit(bits: u64, visit: fn(Size)) {
  var left = bits
  while left != 0 {
    visit(left.trailing_zeros())
    left &= left - 1
  }
}
