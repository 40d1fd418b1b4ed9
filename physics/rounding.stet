// Square roots and quotients made of multiplications, which round just as `sqrt` and `/` do.
//
// Each ends by adding a small correction to an estimate. It does that twice, with a correction
// that's sure to be too small and one that's sure to be too large. The true answer is between the
// two sums, so if they round to the same number, it does too. They differ about once in ten million
// times, and then the caller has to use `sqrt` or `/`.

// From here to 1e121, nothing below overflows or underflows, with a mass from 1e-50 to 1e70.
pub const least_square = 1e-150

// 2^-48. That's over three times what the estimates and their rounding can put in a correction.
const margin = 16.0 * F64.epsilon()

// Returns a number's square root and the inverse of that, each within 1.2e-8 of its size.
pub inline fn estimate_root(square: F64) -> (F64, F64) {
  // Halving and negating the exponent gives a guess for which `product` is from 3/4 to 27/32.
  guess = F64.from_bits(0x5fe4_0000_0000_0000 -% (square.bits() >> 1))
  root = square * guess
  product = root * guess

  // Chebyshev's polynomial for 1/sqrt(product) on that range.
  factor = product
    .mul_add(0.7623489067022958, -3.124156473721724)
    .mul_add(product, 5.225630544187036)
    .mul_add(product, -4.622689023705919)
    .mul_add(product, 2.7590916657689326)
  (root * factor, guess * factor)
}

// Returns two numbers that `square.sqrt()` is between, or equal to. Takes `estimate_root`'s
// results.
pub inline fn bracket_root(square: F64, root: F64, inverse: F64) -> (F64, F64) {
  // The true root is root + remainder / (root + true root), and `slope` is just under that inverse.
  remainder = (-root).mul_add(root, square)
  slope = inverse * (-root).mul_add(inverse, 1.0).mul_add(0.375, 0.5 * (1.0 - margin))
  (remainder.mul_add(slope, root), remainder.mul_add(slope * (1.0 + 2.0 * margin), root))
}

// Does the same for `dividend / divisor`, given the divisor's inverse to within 3.6e-8 of its size.
pub inline fn bracket_quotient(dividend: F64, divisor: F64, inverse: F64) -> (F64, F64) {
  // A step of Newton's method, aimed just under the true inverse.
  slope = inverse.mul_add((-divisor).mul_add(inverse, 1.0 - margin), inverse)
  quotient = dividend * slope
  remainder = (-divisor).mul_add(quotient, dividend)
  (remainder.mul_add(slope, quotient), remainder.mul_add(slope * (1.0 + 4.0 * margin), quotient))
}
