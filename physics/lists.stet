// Helpers for lists that are reused from step to step, and for the masks that vectors give.

pub inline fn resize<T: Plain>(edit items: List<T>, size: Size, filler: T) {
  items.truncate(size)
  items.grow_to(size, filler)
}

// Removes the items at these indexes, which have to be in order.
pub fn remove_all<T: Plain>(edit items: List<T>, indexes: [Size]) {
  for gone, index in indexes {
    end = indexes.get(gone + 1) else items.size
    items.copy_items(index + 1, index - gone, end - index - 1)
  }

  items.truncate(items.size - indexes.size)
}

// Visits the place of each bit that's set, from the lowest.
pub inline fn each_bit(bits: u64, visit: fn(Size)) {
  var left = bits
  while left != 0 {
    visit(left.trailing_zeros())
    left &= left - 1
  }
}
