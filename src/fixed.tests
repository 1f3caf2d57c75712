import big { Integer }

test "a product is rounded to the nearest" {
  expect mul(10, one / 4) == 3
  expect mul(-10, one / 4) == -2
  expect mul(-one, one) == -one
  expect mul(Int.max_value(), one) == Int.max_value()
}

test "a wide number's fraction counts before it's rounded" {
  ten_and_a_half = i128(one) * 21 / 2
  expect mul_wide_by_fixed(ten_and_a_half, one / 4 * 7) == 18
  expect mul_wide_by_fixed(ten_and_a_half, -one / 4 * 7) == -18
  expect mul_wide_by_fixed(i128(one) * one, -one) == -one
}

test "mul_wide_by_wide agrees with mul_wide_by_fixed" (
  whole: Fraction,
  fraction: Fraction,
  factor: Fraction,
) {
  wide = min(i128(whole / 4) * one + fraction, i128(one / 4) * one)
  sign = each(1, -1)
  expect mul_wide_by_wide(wide, sign * factor) == mul_wide_by_fixed(wide, sign * factor)
  expect mul_wide_by_wide_symmetric(wide, sign * factor) == sign * mul_wide_by_fixed(wide, factor)
}

test "a wide factor may be too large for a Fixed" {
  minus_four_and_a_half = i128(one / 2) * -9
  expect mul_wide_by_wide(one, minus_four_and_a_half) == -4
  expect mul_wide_by_wide_symmetric(one, minus_four_and_a_half) == -5
}

test div {
  1, 3  => 1_537_228_672_809_129_301
  -1, 3 => -1_537_228_672_809_129_301
  0, 7  => 0
}

test "known roots" {
  expect sqrt_of_ratio(0, 1) == 0
  expect sqrt_of_ratio(1, 1) == one
  expect sqrt_of_ratio(1, one) == 1 << 31
  expect sqrt_of_ratio(1, 2) == 3_260_954_456_333_195_553
}

test "mul_div agrees with 128-bit division" (a: Fraction, b: Fraction, c: Fraction) {
  divisor = max(max(b, c), 1)
  signed = a * each(1, -1)
  expect mul_div(signed, b, divisor) == i128(signed) * b / divisor
}

test "a root agrees with big integers" (a: Fraction, b: Fraction) {
  (numerator, denominator) = (min(a, b), max(max(a, b), 1))
  scaled = Integer.from_int(numerator).shl(2 * fraction_bits)
  square = scaled.div_rounded(Integer.from_int(denominator), :floor) else panic("it isn't zero")
  expect square.magnitude.sqrt().to_u64() == u64(sqrt_of_ratio(numerator, denominator))
}

test "the nearest root changes halfway between two roots, at every width" {
  for shift in 0..=62 {
    root = Int.max_value() >> shift
    square = i128(root) * root
    expect nearest_sqrt(square) == root
    expect nearest_sqrt(square - root + 1) == root
    expect nearest_sqrt(square - root) == root - 1
  }
}

test "roots of every width are exact on both sides of a square" {
  for bits in 1..=62 {
    for root in [(1 << bits) - 1, 1 << bits, (1 << (bits - 1)) + 1] {
      expect wide_sqrt(i128(root) * root) == root
      expect wide_sqrt(i128(root) * root - 1) == root - 1
    }
  }
}
