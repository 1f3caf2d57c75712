// Why wide_sqrt is exact, and why mul_wide_by_fixed and mul_wide_by_wide agree.

part of fixed

proof fn leading_bits_give_rough_root(square: Int, shift: Int, leading_root: Int) {
  spec step = 1 << shift
  spec rough = leading_root << shift
  spec leading = square >> (2 * shift)

  require 1 <= shift <= 31, leading >= 1 << 62, leading_root >= 0
  require leading_root * leading_root <= leading < (leading_root + 1) * (leading_root + 1)

  claim step * step <= rough
  claim rough * rough <= square < (rough + step) * (rough + step)
}

proof fn newton_step_lands(square: Int, rough: Int, step: Int, root: Int) {
  require step >= 1, step * step <= rough
  require rough * rough <= square < (rough + step) * (rough + step)
  require root == (rough + square / rough) / 2
  claim rough <= root <= rough + step
  claim (root - 1) * (root - 1) <= square < (root + 1) * (root + 1)
}

pub proof fn fixed_factor_gives_wide_product(wide: i128, factor: Fixed) {
  require 0 <= wide <= one * one, -2 * one <= factor < 2 * one
  claim mul_wide_by_fixed(wide, factor) == wide_product(wide, factor)
}
