// Why the rounded top speed that Orbit.new tests is as good as the true one, and why a
// velocity fits in an Int.

part of orbits

// The test in top_speed_of, without its division.
spec fn rounds_within_limit(elements: Elements, circular_speed: Int) -> Bool {
  2 * (elements.semi_major_axis * elements.velocity_ticks) * (angle.half_pi * 4 * one)
    < (2 * max_speed * one + 1) * (elements.period * circular_speed)
}

proof fn speed_limit_is_true(elements: Elements, root: Int) {
  spec narrow = eccentricity_scale - elements.eccentricity
  spec wide = eccentricity_scale + elements.eccentricity

  require first_out_of_range(elements) is none, root >= 0
  require root * root * wide <= narrow * one * one < (root + 1) * (root + 1) * wide

  claim root >= 100_000_000_000_000
  claim if rounds_within_limit(elements, root) {
    not is_faster_than(elements, (1 << 62) + 1)
  } else {
    is_faster_than(elements, (1 << 62) - (1 << 16))
  }

  product_grows(root + 1, root + 1, 100_000_000_000_000, 100_000_000_000_000)

  circle = 2 * 3_141_592_653_589_793_238 * elements.semi_major_axis * elements.velocity_ticks
  span = 1_000_000_000_000_000_000 * elements.period
  if rounds_within_limit(elements, root) {
    below_root(circle, span * ((1 << 62) + 1), root, narrow, wide)
  } else {
    above_root(circle, span * ((1 << 62) - (1 << 16)), root + 1, narrow, wide)
  }
}

// If x / y is at most a number whose square is at most narrow / wide, then so is its square.
proof fn below_root(x: Int, y: Int, root: Int, narrow: Int, wide: Int) {
  require 0 <= x * one <= y * root, wide >= 0, y >= 0
  require root * root * wide <= narrow * one * one
  claim x * x * wide <= y * y * narrow

  product_grows(x * one, x * one, y * root, y * root)
  mul_monotonic(x * x * one * one, y * y * root * root, wide)
  mul_monotonic(root * root * wide, narrow * one * one, y * y)
}

proof fn above_root(x: Int, y: Int, root: Int, narrow: Int, wide: Int) {
  require 0 <= y * root <= x * one, wide >= 0, y >= 1
  require root * root * wide > narrow * one * one
  claim x * x * wide > y * y * narrow

  product_grows(y * root, y * root, x * one, x * one)
  scaling_keeps_order(narrow * one * one, root * root * wide, y * y)
}

// The slope may be tiny, but only where the sine and the circular speed are both small.
proof fn leftward_share_fits(orbit: Orbit, halves: Halves) {
  spec haversine = halves.haversine()

  claim halves.whole_sin() * orbit.circular_speed < 2 * one * orbit.equation.slope(haversine)

  smaller = min(halves.sin, halves.cos)
  e = orbit.equation.eccentricity
  product_grows(smaller, smaller, one / 100 * 71, one / 100 * 71)
  prove 10 * (haversine + 1) * one >= 9 * smaller * smaller
  mul_monotonic(halves.whole_sin(), 2 * smaller, orbit.circular_speed)
  mul_nonnegative((smaller - orbit.circular_speed).abs(), (smaller - orbit.circular_speed).abs())
  prove halves.whole_sin() * orbit.circular_speed <= smaller * smaller + (one - e) * one
  if e >= one / 10 * 3 { mul_monotonic(one / 10 * 3, e, haversine) }
}
