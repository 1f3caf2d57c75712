const shapes: List<Int> = [
  0,
  1,
  one / 60,
  one / 2,
  one - one / 30,
  one - (one >> 20),
  most_stretched,
]

fn miss_of(equation: Equation, solution: Solution, mean: Angle) -> Int {
  (equation.mean_at(solution.anomaly, angle.halves(solution.anomaly).whole_sin()) - mean).abs()
}

test "both ends of the half orbit are exact" (eccentricity: Eccentricity) {
  expect Equation(eccentricity).solve(0).anomaly == 0
  expect Equation(eccentricity).solve(half_turn).anomaly == half_turn
}

test "on a circle the two anomalies are the same" (mean: Angle) {
  expect Equation(0).solve(mean).anomaly == mean
}

test "an answer meets the equation" (eccentricity: Eccentricity, mean: Angle) {
  equation = Equation(eccentricity)
  expect miss_of(equation, equation.solve(mean), mean) <= tolerance
}

test "the table starts close enough for four steps, at every scale" {
  equation = Equation(shapes[each(0..shapes.size)])
  for bits in 0..60 {
    for multiple in 4..8 {
      for mean in [multiple << bits, half_turn - (multiple << bits)] {
        solution = equation.solve(mean)
        expect solution.steps <= 4
        expect miss_of(equation, solution, mean) <= tolerance
      }
    }
  }
}

test "any first guess leads to the answer" (mean: Angle, guess: Angle) {
  equation = Equation(shapes[each(0..shapes.size)])
  solution = equation.refine(mean, guess)
  expect solution.steps <= max_steps
  expect miss_of(equation, solution, mean) <= tolerance
}

test "a Newton step from the flat end of a stretched orbit is replaced by halving" {
  equation = Equation(most_stretched)
  mean = half_turn / 8
  expect newton_step(0, -mean, equation.slope(0)) is none

  from_middle = equation.refine(mean, half_turn / 2)
  expect equation.refine(mean, 0) == Solution { ..from_middle, steps: from_middle.steps + 1 }
}

test "halving finishes the job when the Newton steps run out" {
  equation = Equation(most_stretched)
  solution = equation.refine(1_000, half_turn)
  expect 1 + max_newton_steps < solution.steps <= max_steps
  expect miss_of(equation, solution, 1_000) <= tolerance
}

test next_guess {
  10, 20, 11   => 11
  10, 20, 19   => 19
  10, 20, 10   => 15
  10, 20, 20   => 15
  10, 20, -3   => 15
  10, 20, none => 15
}
