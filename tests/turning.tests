import orbits { Angles, Elements, Orbit, Vector3, degree }
import ./helpers { with_planet }
import ./model { unit }
import ./samples {
  AnyBody, Wide, as_planet, corners, degrees, times_at_limits, times_near_ends, top_speed,
}

// Checks README.md's bounds: half a unit, and four times what a lone orbit's arithmetic may add.
fn expect_true_state(elements: Elements, angles: Angles, time: Int) {
  truth = model.truth_at(elements, time)
  state = with_planet(elements, angles).state_at(1, time)
  size = elements.semi_major_axis
  closeness = F64(unit) / F64(truth.distance)

  position = model.turned(truth.x, truth.y, angles).map(part => model.scaled_length(elements, part))
  expect_near(state.position, position, F64(size) / F64(1 << 55) * closeness.sqrt())

  velocity = model.turned(truth.velocity_x, truth.velocity_y, angles)
    .map(part => model.scaled_velocity(elements, part))
  expect_near(state.velocity, velocity, top_speed(elements) / F64(1 << 54) * closeness.pow(1.5))
}

// `wanted` is in 2^-20 of a unit.
fn expect_near(got: Vector3, wanted: [i128], added: F64) {
  for index, part in [got.x, got.y, got.z] {
    expect F64(((i128(part) << 20) - wanted[index]).abs() - 1) / F64(1 << 20) <= 0.5 + added
  }
}

fn expect_flat(elements: Elements, time: Int) {
  flat = Orbit(elements).state_at(time)
  state = with_planet(elements, Angles {}).state_at(1, time)
  expect state.position == Vector3 { x: flat.position.x, y: flat.position.y, z: 0 }
  expect state.velocity == Vector3 { x: flat.velocity.x, y: flat.velocity.y, z: 0 }
}

test "any turned orbit agrees with the model at any time" (body: AnyBody, time: Int) {
  expect_true_state(body.elements(), body.angles(), time)
}

test "any turned orbit agrees with the model near both ends" (body: AnyBody, offset: Wide) {
  elements = Elements { ..body.elements(), periapsis_time: 0 }
  for time in times_near_ends(elements, offset) { expect_true_state(elements, body.angles(), time) }
}

test "the limits agree with the model when they're turned" {
  for elements in corners().map(as_planet) {
    for time in times_at_limits(elements) {
      expect_true_state(elements, degrees(125, -45, 200), time)
    }
  }
}

test "with no angles, a body has its flat orbit's bits" (body: AnyBody, time: Int) {
  expect_flat(body.elements(), time)
}

test "with no angles, ties are rounded as the flat orbit's are" {
  // A quarter of the largest orbit's coordinates are ties.
  for semi_major_axis in [1, 3, 1 << 60] {
    for time in 0..120 {
      expect_flat(Elements { semi_major_axis, eccentricity: 500_000_000, period: 120 }, time)
    }
  }
}

test "angles that are whole turns apart give the same bits" (body: AnyBody, time: Int) {
  turn = 360 * degree
  angles = body.angles()
  others = Angles {
    inclination: angles.inclination % turn - turn,
    ascending_node: angles.ascending_node % turn + 25_000_000 * turn,
    periapsis_argument: angles.periapsis_argument % turn - 25_000_000 * turn,
  }

  expect with_planet(body.elements(), others).state_at(1, time)
    == with_planet(body.elements(), angles).state_at(1, time)
}
