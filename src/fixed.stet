// Fixed-point numbers with 62 bits after the point, held in an Int. Products are 128 bits wide
// until they're rounded. A wide number has the same 62 bits after the point, and is held in an
// i128.

must not panic

part proofs/fixed

pub const fraction_bits = 62
pub const one = 1 << fraction_bits

// A number from -2 up to 2, in units of 2^-62.
pub type Fixed = Int

// A Fixed from 0 to 1. Multiplying by one can't overflow, so it needs no check.
pub type Fraction = Int where 0 <= it <= one

// Scales a number, which may be whole or Fixed, and rounds to the nearest with ties going up.
pub fn mul(number: Int, factor: Fraction) -> Int {
  claim result == (number * factor + one / 2).floor_div(one)
  claim min(number, 0) <= result <= max(number, 0)

  round(i128(number) * factor)
}

// Scales a wide number from 0 to 2^62 by a Fixed, and rounds to a whole one. A lone orbit's top
// speed needs all of that range.
pub fn mul_wide_by_fixed(wide: i128, factor: Fixed) -> Int {
  require 0 <= wide <= i128(one) * one
  claim result.abs() <= factor.abs()

  whole = Int(wide >> fraction_bits)
  round(i128(whole) * factor + mul(factor, Int(u64.wrap(wide) % one)))
}

// Scales a wide number from 0 to 2^60 by a wide factor from -5 to 5. A turned orbit needs this,
// since its factors can be too large for a Fixed. Neither function's range covers the other's, and
// they give the same bits where the ranges overlap.
pub fn mul_wide_by_wide(wide: i128, factor: i128) -> Int {
  require 0 <= wide <= i128(one / 4) * one, -i128(one) * 5 <= factor <= i128(one) * 5
  claim result == wide_product(wide, factor)
  claim (result.abs() - 1) * one * one <= wide * factor.abs()

  whole = Int(wide >> fraction_bits)
  fraction = Int(u64.wrap(wide) % one)
  round(factor * whole + ((factor * fraction + one / 2) >> fraction_bits))
}

// The same, but ties go away from zero.
pub fn mul_wide_by_wide_symmetric(wide: i128, factor: i128) -> Int {
  require 0 <= wide <= i128(one / 4) * one, -i128(one) * 5 <= factor <= i128(one) * 5
  claim result == if factor < 0 { -wide_product(wide, -factor) } else { wide_product(wide, factor) }
  claim (result.abs() - 1) * one * one <= wide * factor.abs()

  magnitude = mul_wide_by_wide(wide, factor.abs())
  if factor < 0 { -magnitude } else { magnitude }
}

// A product that's rounded twice: to 62 bits after the point, and then to a whole number.
pub spec fn wide_product(wide: Int, factor: Int) -> Int {
  opaque
  ((wide * factor + one / 2).floor_div(one) + one / 2).floor_div(one)
}

// Joining the two words by hand is faster than narrowing an i128, which tests its sign.
inline fn round(product: i128) -> Int {
  claim result == (product + one / 2).floor_div(one)

  raised = product + one / 2
  Int(raised >> 64) * 4 + Int(u64.wrap(raised) >> fraction_bits)
}

// Returns a * b / 2^64, rounded down. It's one instruction, and can't overflow.
pub fn high_product(a: Int, b: Int) -> Int { Int((i128(a) * b) >> 64) }

// Returns a * b / c, rounded toward zero. The result has to fit in an Int.
pub fn mul_div(a: Int, b: Int, c: Int) -> Int {
  require b >= 0, c > 0
  proved require a > Int.min_value(), a.abs() * b < c << 63
  claim result.abs() * c <= a.abs() * b < (result.abs() + 1) * c
  claim if a >= 0 { result >= 0 } else { result <= 0 }

  // The processor divides 128 bits by 64 in one instruction, which an i128's `/` doesn't use.
  product = i128(a.abs()) * b
  (quotient, _) = u64(product >> 64).div_wide(u64.wrap(product), u64(c))
  Int(quotient) * a.sign()
}

// Returns a / b as a Fixed, rounded toward zero.
pub fn div(a: Int, b: Int) -> Fixed {
  require b > 0
  proved require a > Int.min_value(), a.abs() < 2 * b
  claim result.abs() * b <= a.abs() * one < (result.abs() + 1) * b
  claim if a >= 0 { result >= 0 } else { result <= 0 }

  mul_div(a, one, b)
}

// Returns the square root of numerator / denominator, rounded down. Taking a ratio keeps a small
// root's bits, which would be lost if its square were rounded to a Fixed first.
pub fn sqrt_of_ratio(numerator: Int, denominator: Int) -> Fraction {
  require 0 <= numerator <= denominator, denominator > 0
  claim result * result * denominator <= numerator * one * one
  claim (result + 1) * (result + 1) * denominator > numerator * one * one

  scaled = i128(numerator) * one
  square = scaled / denominator * one + scaled % denominator * one / denominator
  wide_sqrt(square)
}

// The whole number that's nearest to a square root. There are no ties.
pub fn nearest_sqrt(square: i128) -> Int {
  require 0 <= square <= i128(Int.max_value()) * Int.max_value()
  claim result >= 0 and 4 * square < (2 * result + 1) * (2 * result + 1)
  claim result == 0 or (2 * result - 1) * (2 * result - 1) < 4 * square

  root = wide_sqrt(square)
  if square - i128(root) * root > root { root + 1 } else { root }
}

fn wide_sqrt(square: i128) -> Int {
  require 0 <= square < i128(one) * one * 4
  claim 0 <= result and result * result <= square < (result + 1) * (result + 1)
  claim if square <= one * one { result <= one }

  high = u64(square >> 64)
  if high == 0 { return Int(u64(square).isqrt()) }

  // The leading 63 or 64 bits give half of the root's bits. One Newton step gives the rest, and
  // lands on the root or just above it.
  shift = (high.bit_width() + 1) / 2
  rough = i128(u64(square >> (2 * shift)).isqrt()) << shift
  proof leading_bits_give_rough_root(square, shift, u64(square >> (2 * shift)).isqrt())
  root = (rough + square / rough) / 2
  proof newton_step_lands(square, rough, 1 << shift, root)
  Int(if root * root > square { root - 1 } else { root })
}
