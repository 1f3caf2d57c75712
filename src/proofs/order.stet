// Why rounding can't put the solutions for two ticks in the wrong order.

part of kepler

// Give or take ten units, M never falls as E grows, and never grows much faster than E.
proof fn mean_moves(equation: Equation, from: Angle, to: Angle) {
  spec change = equation.miss(to, 0) - equation.miss(from, 0)

  require from <= to

  claim -10 <= change and 4 * (change - 10) <= 13 * (to - from)

  angle.whole_sin_moves(from, to)
  gain = angle.halves(to).whole_sin() - angle.halves(from).whole_sin()
  most_lag = fixed.mul(angle.four_over_pi, most_stretched)
  prove 0 <= equation.lag <= most_lag
  product_grows(gain.abs(), equation.lag, gain.abs(), most_lag)
}

proof fn root_is_close(equation: Equation, anomaly: Angle, mean: Angle) {
  require equation.is_root(anomaly, mean)
  claim equation.miss(anomaly, mean).abs() <= 13

  if anomaly > 0 { mean_moves(equation, anomaly - 1, anomaly) }
  if anomaly < half_turn { mean_moves(equation, anomaly, anomaly + 1) }
}

// Two ticks are at least 127 units of angle apart, even in the longest period.
pub proof fn solutions_rise(equation: Equation, from: Angle, to: Angle) {
  require to - from >= 127
  claim equation.solve(from).halves.haversine() <= equation.solve(to).halves.haversine()

  (earlier, later) = (equation.solve(from).anomaly, equation.solve(to).anomaly)
  root_is_close(equation, earlier, from)
  root_is_close(equation, later, to)
  mean_moves(equation, min(earlier, later), max(earlier, later))

  // Their values of M are over 100 apart, which M's slope and roughness can't account for.
  prove later - earlier >= 8
  angle.haversine_rises(earlier, later)
}
