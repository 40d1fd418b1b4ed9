// Why `remove_all` loses no other item, and repeats none.

part of lists

// Returns where an item is afterward.
pub spec fn index_after(removed: [Size], index: Int) -> Int {
  last = removed.last() else return index
  at = index_after(removed[..removed.size - 1], index)
  if index > last { at - 1 } else { at }
}

// What's left is the items that weren't removed, each once and in order.
pub proof fn removal_is_exact(removed: [Size], size: Int) {
  require are_rising(removed, size), 0 <= size <= 1 << 60

  claim removed.size <= size
  claim every at in 0..size - removed.size {
    not removed.any(index => index == index_before(removed, at))
  }

  claim every at in 0..size - removed.size { index_after(removed, index_before(removed, at)) == at }
  claim every index in 0..size {
    if not removed.any(gone => gone == index) {
      0 <= index_after(removed, index) < size - removed.size
        and index_before(removed, index_after(removed, index)) == index
    }
  }

  if removed.last() is some(last) {
    removal_is_exact(removed[..removed.size - 1], last)
    removal_is_exact(removed[..removed.size - 1], size)
  }
}
