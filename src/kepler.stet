// Solves Kepler's equation, M = E - e sin E, for half of an orbit.
//
// M is the mean anomaly, which grows evenly with time. E is the eccentric anomaly, which says where
// the body is on its ellipse, and e is the eccentricity.

must not panic

part proofs/kepler, proofs/order

import ./angle { Angle, Halves, half_turn }
import ./fixed { Fixed, Fraction, one }

// How far M may be missed, in units of angle. Rounding makes M about this rough.
const tolerance = 2

// After this many Newton steps only halving is left, and that closes any bracket in 62 more.
const max_newton_steps = 8
const max_steps = 1 + max_newton_steps + 62

// 1 - 10^-9, which is the most stretched orbit that the package accepts.
const most_stretched = one - 4_611_686_018

pub type Eccentricity = Int where 0 <= it <= most_stretched

pub type Equation {
  pub readonly eccentricity: Eccentricity,
  // e / pi with 64 bits after the point. It turns sin E into the angle that M lags behind E.
  lag: Int,
} where 0 <= lag <= angle.four_over_pi
  claim @lag == fixed.mul(angle.four_over_pi, @eccentricity)

// `steps` counts the guesses that were tried, including the first.
pub data Solution { anomaly: Angle, halves: Halves, steps: Int }

pub fn Equation.new(eccentricity: Eccentricity) -> Equation {
  claim result.eccentricity == eccentricity

  Equation { eccentricity, lag: fixed.mul(angle.four_over_pi, eccentricity) }
}

// Returns M, given E and its sine.
pub fn Equation.mean_at(self, anomaly: Angle, sin: Fixed) -> Int {
  anomaly - fixed.high_product(sin, @lag)
}

// 1 - e cos E. It's how fast M grows with E, and also the body's distance in semi-major axes.
pub fn Equation.slope(self, haversine: Fraction) -> Fixed {
  claim one - @eccentricity <= result <= one + @eccentricity

  one - @eccentricity + fixed.mul(2 * @eccentricity, haversine)
}

// Returns E, given M.
pub fn Equation.solve(self, mean: Angle) -> Solution {
  claim @is_root(result.anomaly, mean) and result.halves == angle.halves(result.anomaly)
  claim if mean == 0 or mean == half_turn {
    result.anomaly == mean and result.halves.whole_sin() == 0
  }

  claim result.steps <= 71
  claim terminates

  proof angle.ends_are_exact()
  @refine(mean, @first_guess(mean))
}

// Either E gives M to within two units, or M lies between what E and a neighbor give.
spec fn Equation.is_root(self, anomaly: Angle, mean: Angle) -> Bool {
  miss = @miss(anomaly, mean)
  -2 <= miss <= 2
    or (miss < 0 and anomaly < half_turn and @miss(anomaly + 1, mean) >= 0)
    or (miss > 0 and anomaly > 0 and @miss(anomaly - 1, mean) <= 0)
}

spec fn Equation.miss(self, anomaly: Angle, mean: Angle) -> Int {
  @mean_at(anomaly, angle.halves(anomaly).whole_sin()) - mean
}

// The knots are values of E that crowd toward 0, where a stretched orbit's M bends most sharply.
data Knot { anomaly: Angle, sin: Fixed, haversine: Fraction }

const knots: List<Knot> = List.filled_by(513, index => knot_at(index * index * (half_turn >> 18)))

fn knot_at(anomaly: Angle) -> Knot {
  halves = angle.halves(anomaly)
  Knot { anomaly, sin: halves.whole_sin(), haversine: halves.haversine() }
}

// Joins the knots on either side of the answer by a cubic that has the right slope at both. That's
// usually right to 32 bits, so one Newton step finishes the job.
fn Equation.first_guess(self, mean: Angle) -> Angle {
  claim if mean == 0 or mean == half_turn { result == mean }

  index = @knot_before(mean)
  proof knots_are_apart(self, index)
  proof knots_ascend(self, 0, index)
  proof knots_ascend(self, index + 1, 512)
  (left, right) = (knots[index], knots[index + 1])
  start = @mean_at(left.anomaly, left.sin)
  span = @mean_at(right.anomaly, right.sin) - start
  rise = right.anomaly - left.anomaly

  proof share_is_a_fraction(mean - start, span)
  along: Fraction = fixed.div(mean - start, span)

  proof tangent_is_gentle(self, index, left.haversine)
  proof tangent_is_gentle(self, index, right.haversine)
  left_bend = fixed.div(span, @slope(left.haversine)) - rise
  right_bend = rise - fixed.div(span, @slope(right.haversine))
  bend = left_bend + fixed.mul(right_bend - left_bend, along)
  proof cubic_stays_between(rise, bend, along)
  left.anomaly + fixed.mul(rise + fixed.mul(bend, one - along), along)
}

// Searches eight ways at a time, since the processor can make those comparisons side by side.
fn Equation.knot_before(self, mean: Angle) -> Int {
  claim 0 <= result < 512 and @knot_mean(result) <= mean
  claim result == 511 or mean < @knot_mean(result + 1)

  @skip_knots(@skip_knots(@skip_knots(0, 64, mean), 8, mean), 1, mean)
}

// Moves on from `index` by up to seven strides, without passing `mean`.
inline fn Equation.skip_knots(self, index: Int, stride: Int, mean: Angle) -> Int {
  require 1 <= stride <= 64, 0 <= index <= 512 - 8 * stride
  claim index <= result <= index + 7 * stride
  claim result == index or @knot_mean(result) <= mean
  claim result == index + 7 * stride or mean < @knot_mean(result + stride)

  var passed = 0
  for ahead in 1..8 {
    // The knots are in order, so those that were passed come before those that weren't.
    invariant passed == 0 or @knot_mean(index + passed * stride) <= mean
    invariant passed == ahead - 1 or mean < @knot_mean(index + (passed + 1) * stride)

    proof knots_ascend(self, index + (passed + 1) * stride, index + ahead * stride)
    knot = knots[index + ahead * stride]
    passed += Int(@mean_at(knot.anomaly, knot.sin) <= mean)
  }

  index + passed * stride
}

// Finds the answer from any first guess, however poor.
fn Equation.refine(self, mean: Angle, first_guess: Angle) -> Solution {
  claim @is_root(result.anomaly, mean) and result.halves == angle.halves(result.anomaly)
  claim if @miss(first_guess, mean) == 0 { result.anomaly == first_guess }
  claim result.steps <= max_steps

  var low = 0, high = half_turn, guess = first_guess
  for steps in 1..max_steps + 1 {
    invariant 0 <= low <= guess <= high <= half_turn and low < high
    invariant @miss(low, mean) <= 0 <= @miss(high, mean)

    // Once the Newton steps run out, the halvings that are left are enough.
    invariant 1 <= steps <= max_steps
    invariant if steps > 1 + max_newton_steps {
      guess == low + (high - low) / 2 and 2 <= high - low <= 2 << (max_steps - steps)
    }

    halves = angle.halves(guess)
    miss = @mean_at(guess, halves.whole_sin()) - mean
    if miss < 0 { low = guess } else { high = guess }
    if miss.abs() <= tolerance or high - low <= 1 {
      return Solution { anomaly: guess, halves, steps }
    }

    proposal = if steps <= max_newton_steps {
      newton_step(guess, miss, @slope(halves.haversine()))
    } else {
      none
    }

    guess = next_guess(low, high, proposal)
  }

  never
}

// Returns none if the step is half a turn or more, which would leave any bracket.
fn newton_step(guess: Angle, miss: Int, slope: Fixed) -> Int? {
  require miss > Int.min_value()

  if miss.abs() >= slope { none } else { guess - fixed.div(miss, slope) }
}

// Takes Newton's proposal if it's inside the bracket, and otherwise halves the bracket.
fn next_guess(low: Angle, high: Angle, proposal: Int?) -> Angle {
  require high - low >= 2
  claim low < result < high
  claim if proposal is some(guess) and low < guess < high {
    result == guess
  } else {
    (2 * result - low - high).abs() <= 1
  }

  if proposal is some(guess) and low < guess < high { guess } else { low + (high - low) / 2 }
}
