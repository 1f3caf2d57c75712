import orbits { Elements, Orbit, Vector }
import ./model { unit }
import ./samples {
  AnyOrbit, Wide, corners, earth, halley, times_at_limits, times_near_ends, top_speed,
}

// Checks README.md's bound: half a unit, and top speed / 2^56 * (a / r)^1.5.
fn expect_true_velocity(elements: Elements, time: Int) {
  truth = model.truth_at(elements, time)
  closeness = F64(unit) / F64(truth.distance)
  allowed = 0.501 + top_speed(elements) / F64(1 << 56) * closeness.pow(1.5)

  velocity = Orbit(elements).state_at(time).velocity
  for (got, wanted) in [(velocity.x, truth.velocity_x), (velocity.y, truth.velocity_y)] {
    // This is in 2^-20 of a unit.
    exact = model.scaled_velocity(elements, wanted)
    expect F64(((i128(got) << 20) - exact).abs()) / F64(1 << 20) <= allowed
  }
}

test "Earth moves at 30,287 m/s in January and 29,291 m/s in July" {
  expect Orbit(earth).state_at(0).velocity == Vector { x: 0, y: 30_287 }
  expect Orbit(earth).state_at(earth.period / 2).velocity == Vector { x: 0, y: -29_291 }
}

test "a velocity is how far the position moves in velocity_ticks" (moment: Wide) {
  orbit = Orbit(halley)
  time = moment.up_to(62)
  (before, after) = (orbit.position_at(time - 500), orbit.position_at(time + 500))
  velocity = orbit.state_at(time).velocity
  expect (after.x - before.x - velocity.x).abs() <= 2
  expect (after.y - before.y - velocity.y).abs() <= 2
}

test "any orbit agrees with the model at any time" (sample: AnyOrbit, time: Int) {
  expect_true_velocity(sample.elements(), time)
}

test "any orbit agrees with the model near both ends" (sample: AnyOrbit, offset: Wide) {
  elements = Elements { ..sample.elements(), periapsis_time: 0 }
  for time in times_near_ends(elements, offset) { expect_true_velocity(elements, time) }
}

test "the limits agree with the model, even at the ends of time" {
  for elements in corners() {
    for time in times_at_limits(elements) { expect_true_velocity(elements, time) }
  }
}

test "a state has the same position and distance as the separate calls" (
  sample: AnyOrbit,
  time: Int,
) {
  orbit = Orbit(sample.elements())
  expect orbit.state_at(time).position == orbit.position_at(time)
  expect orbit.state_at(time).distance == orbit.distance_at(time)
}

test "the way back is the exact mirror image of the way out" (sample: AnyOrbit, offset: Wide) {
  elements = Elements { ..sample.elements(), periapsis_time: 77 }
  orbit = Orbit(elements)
  for ticks in [0, 1, offset.up_to(62), elements.period / 2] {
    (out, back) = (orbit.state_at(77 + ticks), orbit.state_at(77 - ticks))
    expect back.position == Vector { x: out.position.x, y: -out.position.y }
    expect back.velocity == Vector { x: -out.velocity.x, y: out.velocity.y }
    expect back.distance == out.distance
  }
}
