import orbits { Elements, Orbit, Vector }
import ./model { ratio, unit }
import ./samples { AnyOrbit, Wide, corners, earth, halley, times_at_limits, times_near_ends }

// Checks README.md's bound: half a unit, and a / 2^57 * sqrt(a / r).
fn expect_true_position(elements: Elements, time: Int) {
  orbit = Orbit(elements)
  truth = model.truth_at(elements, time)
  size = elements.semi_major_axis

  // These are in 2^-20 of a unit.
  allowed = (1 << 19) + 1 + ratio(size, unit, model.sqrt(truth.distance)) / (1 << 37)
  position = orbit.position_at(time)
  for (got, wanted) in [
    (position.x, truth.x),
    (position.y, truth.y),
    (orbit.distance_at(time), truth.distance),
  ] {
    expect ((i128(got) << 20) - model.scaled_length(elements, wanted)).abs() <= allowed
  }
}

test "a circle passes through its four compass points" {
  circle = Orbit(Elements { semi_major_axis: 1_000, eccentricity: 0, period: 8 })
  expect circle.position_at(0) == Vector { x: 1_000, y: 0 }
  expect circle.position_at(1) == Vector { x: 707, y: 707 }
  expect circle.position_at(2) == Vector { x: 0, y: 1_000 }
  expect circle.position_at(4) == Vector { x: -1_000, y: 0 }
  expect circle.position_at(-2) == Vector { x: 0, y: -1_000 }
}

test "a body is closest at its periapsis time, and farthest half a period later" {
  orbit = Orbit(halley)
  expect orbit.position_at(halley.periapsis_time) == Vector { x: 87_668_837_000, y: 0 }
  expect orbit.position_at(halley.periapsis_time + halley.period / 2)
    == Vector { x: -5_248_231_163_000, y: 0 }
}

test "any orbit agrees with the model at any time" (sample: AnyOrbit, time: Int) {
  expect_true_position(sample.elements(), time)
}

test "any orbit agrees with the model near both ends" (sample: AnyOrbit, offset: Wide) {
  elements = Elements { ..sample.elements(), periapsis_time: 0 }
  for time in times_near_ends(elements, offset) { expect_true_position(elements, time) }
}

test "the limits agree with the model, even at the ends of time" {
  for elements in corners() {
    for time in times_at_limits(elements) { expect_true_position(elements, time) }
  }

  expect_true_position(Elements { ..halley, periapsis_time: Int.max_value() }, Int.min_value())
  expect_true_position(Elements { ..halley, periapsis_time: Int.min_value() }, Int.max_value())
}

test "Earth is in the same place after 290 million years" (time: u32) {
  orbit = Orbit(earth)
  later = Int(time) + each(1, -1, 290_000_000, -290_000_000) * earth.period
  expect orbit.position_at(later) == orbit.position_at(time)
}

test "the order of the questions doesn't matter" (sample: AnyOrbit, times: List<Int>) {
  orbit = Orbit(sample.elements())
  forward = times.map(time => orbit.position_at(time))
  expect times.reversed().map(time => orbit.position_at(time)) == forward.reversed()
  expect times.map(time => Orbit(sample.elements()).position_at(time)) == forward
}
