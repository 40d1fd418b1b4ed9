import random { Rng }

fn any_size(edit rng: Rng, low: Int, high: Int) -> F64 {
  // Rounding is hardest next to a power of two.
  near = F64(rng.below(50)) * F64.epsilon()
  digits = [1.0 + rng.float(), 1.0 + rng.float(), 1.0 + near, 2.0 - near][rng.below(4)]
  digits.ldexp(rng.between(low, high))
}

fn is_between(value: F64, ends: (F64, F64)) -> Bool {
  min(ends.0, ends.1) <= value <= max(ends.0, ends.1)
}

test "the estimates are as close as they say, and the brackets hold the true answers" (seed: u32) {
  var rng = random.new(seed)
  for _ in 0..200 {
    (square, mass) = (any_size(edit rng, -498, 401), any_size(edit rng, -166, 231))
    (root, inverse) = estimate_root(square)
    expect (root / square.sqrt()).is_near(1.0, 1.2e-8)
    expect (inverse * square.sqrt()).is_near(1.0, 1.2e-8)
    expect is_between(square.sqrt(), bracket_root(square, root, inverse))

    cube = square * square.sqrt()
    rough = (1.0 + 3.6e-8 * F64(rng.below(3) - 1)) / cube
    expect is_between(mass / cube, bracket_quotient(mass, cube, rough))
  }
}

test "a root that's almost halfway between two numbers is left in doubt" {
  square = 1.0 + F64.epsilon()
  (root, inverse) = estimate_root(square)
  (one, other) = bracket_root(square, root, inverse)
  expect one != other
}
