type Count = Int where 0 <= it <= 90

test "every answer is the plain version's, to the bit" (shape: Shape, count: Count, seed: u32) {
  expect Trial.new(shape, count, seed).difference(2, 3) is none
}

test "so it is with a tree of several levels" {
  set_time_limit(120s)
  expect Trial.new(each(Shape.disk, Shape.cloud), 600, 1).difference(1, 3) is none
}

test "so it is with bouncing on" (shape: Shape, count: Count, seed: u32) {
  expect Trial.new(shape, count, seed).with_bouncing(seed).difference(2, 3) is none
}
