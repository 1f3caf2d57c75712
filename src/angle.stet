// Binary angles, and their sines and cosines.
//
// An orbit is symmetric, so only angles up to half a turn are needed. Everything is worked out from
// the sine and cosine of half the angle. The angle's own cosine is flat at both ends, where
// rounding would make it wobble, and a body's distance would wobble with it.

must not panic

part proofs/angle, proofs/smooth

import ./fixed { Fixed, Fraction, high_product, one }

pub const half_turn = 1 << 62
const quarter_turn = half_turn / 2

// An angle in units of 2^-63 of a turn. Read as a Fixed, it's a number of half turns.
pub type Angle = Int where 0 <= it <= half_turn

pub const half_pi: Fixed = 7_244_019_458_077_122_842
pub const four_over_pi: Fixed = 5_871_781_006_564_002_453

// The sine and cosine of half of an angle.
pub type Halves { pub readonly sin: Fraction, pub readonly cos: Fraction }
  claim min(@sin, @cos) <= one / 100 * 71

const cells = 512
const cell_bits = 53  // Each cell of the table spans 2^53 units of angle.

const half_sines: List<Fraction> =
  List.filled_by(cells + 1, cell => half_sine_by_series(cell) else panic("the series fits"))

// Takes the nearest angle in the table, and turns it by what's left over. Each result is within
// about one unit of the truth, and exact at both ends.
pub fn halves(angle: Angle) -> Halves {
  claim result.sin == sin_at(angle) and result.cos == cos_at(angle)

  proof halves_are_fractions(angle)
  cell = (angle + (1 << (cell_bits - 1))) >> cell_bits
  (sin, cos) = (half_sines[cell], half_sines[cells - cell])

  // The offset is at most pi / 2048 radians, so three terms of each series are enough. These
  // numbers are small, which leaves room for more bits after the point. The comments give how many.
  offset = high_product((angle - (cell << cell_bits)) << 10, half_pi)        // 70
  square = high_product(offset, offset)                                      // 76
  cube = high_product(offset, square)                                        // 82
  cube_factor = Int.max_value() / 3 - high_product(square, (1 << 52) / 120)  // 64
  offset_sin = offset - (high_product(cube, cube_factor) >> 12)              // 70
  offset_versine = ((square >> 1) - high_product(square, high_product(square, (1 << 52) / 24))) >> 6

  sin_gain = high_product(cos, offset_sin) - high_product(sin, offset_versine)  // 68
  cos_loss = high_product(sin, offset_sin) + high_product(cos, offset_versine)  // 68
  prove sin + ((sin_gain + 32) >> 6) == sin_at(angle)
  prove cos - ((cos_loss + 32) >> 6) == cos_at(angle)
  Halves { sin: sin + ((sin_gain + 32) >> 6), cos: cos - ((cos_loss + 32) >> 6) }
}

// The sine of the whole angle.
pub fn Halves.whole_sin(self) -> Fixed {
  claim 0 <= result <= 2 * min(@sin, @cos)

  fixed.mul(2 * min(@sin, @cos), max(@sin, @cos))
}

// The cosine of the whole angle.
pub fn Halves.whole_cos(self) -> Fixed { (one / 2 - @haversine()) * 2 }

// (1 - cos) / 2 of the whole angle, which rises from 0 to 1. It squares the smaller half, because
// that one is never flat.
pub fn Halves.haversine(self) -> Fraction {
  if @sin < @cos { fixed.mul(@sin, @sin) } else { one - fixed.mul(@cos, @cos) }
}

// The inverse of `haversine`, to within a few units.
pub fn from_haversine(haversine: Fraction) -> Angle {
  smaller_half = fixed.sqrt_of_ratio(min(haversine, one - haversine), one)
  angle = from_half_sine(smaller_half)
  if haversine <= one / 2 { angle } else { half_turn - angle }
}

// This is for angles up to a quarter turn. The sine is steep there, so three Newton steps from the
// table reach the last bits. Each step is kept in that range, so the slope is never flat.
fn from_half_sine(sin: Fraction) -> Angle {
  require sin <= root_half

  cell = half_sines.partition_point(entry => entry <= sin) - 1
  proof cell_is_sound(max(cell, 0))
  var angle = cell << cell_bits
  for _ in 0..3 {
    invariant 0 <= angle <= quarter_turn

    here = halves(angle)
    proof haversine_squares_smaller_half(angle)
    slope = fixed.mul(half_pi, here.cos)
    step = fixed.div(sin - here.sin, slope)
    proof mul_monotonic(one, slope, step.abs())
    angle = (angle + step).clamp(0, quarter_turn)
  }

  angle
}

// Fills the table when the package is built. It sums Taylor's series with 100 bits after the point,
// so that no entry comes from a machine's floats. None means an overflow, which stops the build.
fn half_sine_by_series(cell: Int) -> Fraction? {
  require 0 <= cell <= cells

  wide_one = i128(1) << 100
  wide_pi: i128 = 0x32_43f6_a888_5a30_8d31_3198_a2e0
  radians = wide_pi * cell / (2 * cells)
  square = try radians.mul_div(radians, wide_one, :down)

  var sum = radians, term = radians
  for power in 3..40 by 2 {
    term = try term.mul_div(square, -wide_one * power * (power - 1), :down)
    sum = try sum.checked_add(term)
  }

  Fraction.of(try Int.of(try sum.mul_div(1, 1 << 38, :half_up)))
}
