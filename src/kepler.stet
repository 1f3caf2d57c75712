// Solves Kepler's equation, M = E - e sin E, for half of an orbit.
//
// M is the mean anomaly, which grows evenly with time. E is the eccentric anomaly, which says where
// the body is on its ellipse, and e is the eccentricity.
import ./angle { Angle, Halves, half_turn }
import ./fixed { Fixed, one }

// How far M may be missed, in units of angle. Rounding makes M about this rough.
const tolerance = 2

// After this many Newton steps only halving is left, and that closes any bracket in 62 more.
const max_newton_steps = 8
pub const max_steps = 1 + max_newton_steps + 62

pub type Equation {
  pub readonly eccentricity: Fixed,
  // e / pi, which turns sin E into the angle that M lags behind E.
  lag: Fixed,
} where 0 <= eccentricity < one

// `steps` counts the guesses that were tried, including the first.
pub data Solution { anomaly: Angle, halves: Halves, steps: Int }

pub fn Equation.new(eccentricity: Fixed) -> Equation {
  require 0 <= eccentricity < one

  Equation { eccentricity, lag: fixed.mul(eccentricity, angle.inverse_pi) }
}

// Returns M, given E and its sine.
pub fn Equation.mean_at(self, anomaly: Angle, sin: Fixed) -> Int { anomaly - fixed.mul(sin, @lag) }

// 1 - e cos E. It's how fast M grows with E, and also the body's distance in semi-major axes.
pub fn Equation.slope(self, halves: Halves) -> Fixed {
  one - @eccentricity + fixed.mul(2 * @eccentricity, halves.haversine())
}

// Returns E, given M.
pub fn Equation.solve(self, mean: Angle) -> Solution { @refine(mean, @first_guess(mean)) }

// The knots are values of E that crowd toward 0, where a stretched orbit's M bends most sharply.
const knot_bits = 9

const knot_sines: List<Fixed> =
  List.filled_by((1 << knot_bits) + 1, index => angle.halves(knot(index)).whole_sin())

fn knot(index: Int) -> Angle { (index * index) << (62 - 2 * knot_bits) }

fn Equation.mean_at_knot(self, index: Int) -> Int { @mean_at(knot(index), knot_sines[index]) }

// Finds the two knots on either side of the answer, and draws a straight line between them.
fn Equation.first_guess(self, mean: Angle) -> Angle {
  var index = 0
  for bit in reverse 0..knot_bits {
    index += Int(@mean_at_knot(index + (1 << bit)) <= mean) << bit
  }

  (below, above) = (@mean_at_knot(index), @mean_at_knot(index + 1))
  knot(index) + fixed.mul_div(mean - below, knot(index + 1) - knot(index), above - below)
}

// Finds the answer from any first guess, however poor.
fn Equation.refine(self, mean: Angle, first_guess: Angle) -> Solution {
  var low = 0, high = half_turn, guess = first_guess, steps = 1
  loop {
    halves = angle.halves(guess)
    miss = @mean_at(guess, halves.whole_sin()) - mean
    if miss < 0 { low = guess } else { high = guess }
    if miss.abs() <= tolerance or high - low <= 1 {
      return Solution { anomaly: guess, halves, steps }
    }

    proposal = if steps <= max_newton_steps {
      newton_step(guess, miss, @slope(halves))
    } else {
      none
    }

    guess = next_guess(low, high, proposal)
    steps += 1
  }
}

// Returns none if the step is half a turn or more, which would leave any bracket.
fn newton_step(guess: Angle, miss: Int, slope: Fixed) -> Int? {
  if miss.abs() >= slope { none } else { guess - fixed.div(miss, slope) }
}

// Takes Newton's proposal if it's inside the bracket, and otherwise halves the bracket.
fn next_guess(low: Angle, high: Angle, proposal: Int?) -> Angle {
  require high - low >= 2

  if proposal is some(guess) and low < guess < high { guess } else { low + (high - low) / 2 }
}
