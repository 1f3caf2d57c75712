// Why the first guess is always an angle. The knots' values of M are in order, and the cubic
// between two knots is gentle enough to stay between them.

part of kepler

spec fn Equation.knot_mean(self, index: Int) -> Int {
  require 0 <= index <= 512

  @mean_at(knots[index].anomaly, knots[index].sin)
}

// How much less M grows than E does between two knots, if e is 1.
fn drop_between(left: Knot, right: Knot) -> Int {
  Int(((i128(right.sin) - left.sin) * angle.four_over_pi) >> 64)
}

// In the most stretched orbit, M grows between these knots, and on average at under twice the rate
// that it does at the left one.
fn is_sound_gap(left: Knot, right: Knot) -> Bool {
  rise = right.anomaly - left.anomaly
  drop = drop_between(left, right)
  if not (1 << 44 <= rise <= 1 << 54 and -rise <= drop <= rise) { return false }

  span = i128(rise) * one - i128(drop) * most_stretched
  slope = one - most_stretched + Int((i128(left.haversine) * most_stretched) >> 61)
  0 <= left.sin <= one
    and 0 <= right.sin <= one
    and left.haversine <= right.haversine
    and span >= i128(one) * 4
    and 100 * span <= i128(197 * rise) * slope
}

// The build works this out. Every other eccentricity lies between that one and a circle's.
const knots_are_sound: Bool = knots.size == 513
  and knots[0].anomaly == 0
  and knots[0].sin == 0
  and knots[512].anomaly == half_turn
  and knots[512].sin == 0
  and every index in 0..512 { is_sound_gap(knots[index], knots[index + 1]) }

// M's growth between two knots is linear in e, give or take rounding.
proof fn knots_are_apart(equation: Equation, index: Int) {
  spec left = knots[index]
  spec right = knots[index + 1]
  spec span = equation.knot_mean(index + 1) - equation.knot_mean(index)
  spec rise = right.anomaly - left.anomaly
  spec drop = drop_between(left, right)

  require 0 <= index < 512

  claim is_sound_gap(left, right)
  claim (span * one - (rise * one - drop * equation.eccentricity)).abs() <= 3 * one
  claim 1 <= span <= 1 << 56

  prove knots_are_sound
  prove is_sound_gap(left, right)
  e = equation.eccentricity
  gain = right.sin - left.sin
  lag_error = equation.lag * one - angle.four_over_pi * e
  drop_error = gain * angle.four_over_pi - drop * 4 * one
  product_grows(gain.abs(), lag_error.abs(), one, one / 2)
  product_grows(drop_error, e, 4 * one, one)
  prove (gain * equation.lag - 4 * drop * e).abs() <= 5 * one
  product_grows(drop.abs(), e, drop.abs(), most_stretched)
}

proof fn knots_ascend(equation: Equation, from: Int, to: Int) {
  require 0 <= from <= to <= 512
  decreases to
  claim equation.knot_mean(to) - equation.knot_mean(from) >= to - from
  claim equation.knot_mean(0) == 0 and equation.knot_mean(512) == half_turn
  claim knots[0].anomaly == 0 and knots[512].anomaly == half_turn

  if from < to {
    knots_ascend(equation, from, to - 1)
    knots_are_apart(equation, to - 1)
  }
}

proof fn share_is_a_fraction(share: Int, whole: Int) {
  require 0 <= share <= whole, 1 <= whole <= one
  claim 0 <= fixed.div(share, whole) <= one
  claim if share == 0 { fixed.div(share, whole) == 0 }
  claim if share == whole { fixed.div(share, whole) == one }
}

// The tangent at either knot rises by at most twice what the curve does.
proof fn tangent_is_gentle(equation: Equation, index: Int, haversine: Fraction) {
  spec left = knots[index]
  spec right = knots[index + 1]
  spec span = equation.knot_mean(index + 1) - equation.knot_mean(index)
  spec rise = right.anomaly - left.anomaly
  spec slope = equation.slope(haversine)

  require 0 <= index < 512, haversine >= left.haversine

  claim 0 < span < 2 * slope and 0 <= fixed.div(span, slope) <= 2 * rise

  knots_are_apart(equation, index)
  e = equation.eccentricity
  gap_suits_any_orbit(rise, drop_between(left, right), left.haversine, e)
  mul_monotonic(left.haversine, haversine, e)
  mul_monotonic(one * one - e * one + 2 * e * left.haversine, (slope + 1) * one, rise)
  product_grows(1 << 44, 1 << 32, rise, slope)
  prove span * one <= 2 * rise * slope
  mul_monotonic(rise, 1 << 54, slope)
}

// Both sides are linear in e, so it's enough that this holds at both ends of its range.
proof fn gap_suits_any_orbit(rise: Int, drop: Int, haversine: Int, e: Int) {
  require rise >= 0, haversine >= 0, 0 <= e <= most_stretched
  require 100 * (rise * one - drop * most_stretched)
    <= 197 * rise * (one - most_stretched + ((haversine * most_stretched) >> 61))
  claim 100 * one * (rise * one - drop * e)
    <= 197 * rise * (one * one - e * one + 2 * e * haversine)

  loss = 197 * rise * (one - 2 * haversine) - 100 * one * drop
  prove loss * most_stretched <= 97 * one * one * rise
}

proof fn cubic_stays_between(rise: Int, bend: Int, along: Fraction) {
  spec height = rise + fixed.mul(bend, one - along)

  require -rise <= bend <= rise <= 1 << 54

  claim 0 <= height <= 2 * rise and 0 <= fixed.mul(height, along) <= rise
  claim if along == one { fixed.mul(height, along) == rise }

  mul_monotonic(bend, rise, one - along)
  mul_nonnegative(rise, along)
  prove 0 <= height <= 2 * rise
  prove height * one <= rise * (2 * one - along) + one / 2
  mul_nonnegative(one - along, one - along)
}
