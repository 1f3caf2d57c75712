// A crossing agrees with the orbit's own distance. A system's distance is only near that.
import orbits { Angles, Elements, Orbit, System, star }
import random
import ./helpers { with_planet }
import ./samples {
  AnyBody, Wide, as_planet, corners, degrees, earth_in_km, times_at_limits, times_near_ends,
}

// The system of demo/moon.stet, where the Moon is body 2.
fn earth_and_moon() -> System {
  var system = System()
  moon = Elements {
    semi_major_axis: 384_400,
    eccentricity: 54_900_000,
    period: 2_360_592,
    periapsis_time: -886_992,
    velocity_ticks: 3_600,
  }

  _ = system.add(star, Orbit(earth_in_km), Angles { periapsis_argument: 102_937_681_930 })
  _ = system.add(1, Orbit(moon), Angles {
    inclination: 5_160_000_000,
    ascending_node: 125_080_000_000,
    periapsis_argument: 318_150_000_000,
  })

  system
}

test "the Moon's own distance has crossed at its alarm, though the system's hasn't" {
  system = earth_and_moon()
  moon = system.body(2) else panic("it isn't the star")
  alarm = moon.orbit.next_crossing(380_700, after: 0) else panic("it comes that close")
  expect (alarm.time, alarm.direction) == (969_962, :inward)
  expect moon.orbit.distance_at(969_961) == 380_701
  expect moon.orbit.distance_at(969_962) == 380_700
  expect system.distance_at(2, 969_962, from: moon.parent) == 380_701
}

// Checks README.md's limit, and returns the gap.
fn expect_close(elements: Elements, angles: Angles, time: Int) -> Int {
  in_system = with_planet(elements, angles).distance_at(1, time)
  gap = (in_system - Orbit(elements).distance_at(time)).abs()
  expect gap <= if elements.semi_major_axis <= 1 << 54 { 1 } else { 3 }
  gap
}

test "the two distances are close on any orbit at any time" (body: AnyBody, time: Int) {
  _ = expect_close(body.elements(), body.angles(), time)
}

test "the two distances are close near both ends" (body: AnyBody, offset: Wide) {
  elements = Elements { ..body.elements(), periapsis_time: 0 }
  for time in times_near_ends(elements, offset) { _ = expect_close(elements, body.angles(), time) }
}

test "the two distances are close at the limits" {
  for elements in corners().map(as_planet) {
    for time in times_at_limits(elements) {
      _ = expect_close(elements, degrees(125, -45, 200), time)
    }
  }
}

// The worst roundings are rare, so this takes many tries at each size.
test "the gap reaches 1 up to a size of 2^54, and grows beyond that" {
  (semi_major_axis, widest_gap) = each((1_000, 1), (1 << 54, 1), (1 << 60, 2))
  var rng = random.new(2027), widest = 0
  for _ in 0..20_000 {
    elements = Elements { semi_major_axis, eccentricity: rng.below(1_000_000_000), period: 1 << 40 }
    angles = Angles {
      inclination: rng.below(1 << 40),
      ascending_node: rng.below(1 << 40),
      periapsis_argument: rng.below(1 << 40),
    }

    widest = max(widest, expect_close(elements, angles, rng.below(1 << 40)))
  }

  expect widest == widest_gap
}
