// Why a phase's angle is right to within a unit. Rounding the angle loses half of one, and rounding
// the step for one tick loses far less.

part of orbits

proof fn angle_is_true(phase: Int, period: Int, step: Int, mean: Int) {
  spec step_error = (1 << 126) - step * period
  spec rounding = (mean << 63) - step * phase

  require 0 <= phase <= period <= max_period
  require 0 <= step_error < period, rounding.abs() <= one

  claim (mean * period - (phase << 63)).abs() <= period

  product_grows(step_error, phase, period, max_period)
  mul_monotonic(rounding.abs(), one, period)
  prove (mean * period - (phase << 63)) << 63 == rounding * period - step_error * phase
}
