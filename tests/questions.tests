import orbits { Angles, Elements, NoSuchBody, Orbit, System, Vector3, star }
import ./helpers { chain_of_eight, seen }
import ./samples { circle, degrees, earth_in_km, small_circle, widest }

fn polar_planet() -> System {
  var system = System()
  _ = system.add(star, circle(1_000_000, 400), degrees(90, 90, 0))
  system
}

test "a polar orbit passes over the star" {
  expect seen(polar_planet(), 1, 0) == "(0, 1000000, 0), (0, 0, 15708), 1000000"
  expect seen(polar_planet(), 1, 100) == "(0, 0, 1000000), (0, -15708, 0), 1000000"
}

test "each question is from the star by default" {
  system = polar_planet()
  state = system.state_at(1, 7, from: 0)
  expect system.state_at(1, 7) == state
  expect system.position_at(1, 7) == state.position
  expect system.distance_at(1, 7) == state.distance
}

test "moons follow their planet, but don't inherit its tilt" {
  var system = polar_planet()
  _ = system.add(1, small_circle())
  _ = system.add(1, small_circle(), degrees(180, 0, 0))
  expect system.count() == 4

  expect seen(system, 2, 100, from: 1) == "(-1000, 0, 0), (0, -157, 0), 1000"
  expect seen(system, 2, 100) == "(-1000, 0, 1000000), (0, -15865, 0), 1000000"
  expect seen(system, star, 100, from: 2) == "(1000, 0, -1000000), (0, 15865, 0), 1000000"
  expect seen(system, 2, 10, from: 3) == "(0, 2000, 0), (0, 0, 0), 2000"
  expect seen(system, 2, 10, from: 2) == "(0, 0, 0), (0, 0, 0), 0"
}

test "a number that's no body's fails, and is named" {
  var system = polar_planet()
  for _ in 0..2 { _ = system.add(1, small_circle()) }

  for (body, from) in [(4, star), (4, 4), (4, Int.min_value()), (3, 4)] {
    expect system.state_at(body, 0, from) fails NoSuchBody { number: 4 }
    expect system.position_at(body, 0, from) fails NoSuchBody { number: 4 }
    expect system.distance_at(body, 0, from) fails NoSuchBody { number: 4 }
  }

  expect system.state_at(1, 0, from: -1) fails NoSuchBody { number: -1 }
}

test "whole turns and whole periods change nothing, and any Int is an angle" {
  orbit = Orbit(Elements { semi_major_axis: 1_000_000, eccentricity: 500_000_000, period: 1_000 })
  var system = System()
  _ = system.add(star, orbit, degrees(30, 40, 50))
  _ = system.add(star, orbit, degrees(-330, 400, 770))
  _ = system.add(star, orbit, Angles {
    inclination: Int.min_value(),
    ascending_node: Int.max_value(),
    periapsis_argument: Int.max_value(),
  })

  expect seen(system, each(1, 2), each(123, -877, 9_000_000_000_000_000_123))
    == "(-787512, -221539, 194275), (-2413, -6663, -2051), 840831"
  expect seen(system, 3, 123) == "(673776, 91723, 494580), (424, 5950, 4341), 840831"
}

test "Mars is 56 million km from Earth on 27 August 2003" {
  mars_orbit = Orbit(Elements {
    semi_major_axis: 227_943_822,
    eccentricity: 93_394_100,
    period: 59_355_072,
    periapsis_time: -3_196_963,
    velocity_ticks: 3_600,
  })

  var system = System()
  earth = system.add(star, Orbit(earth_in_km), Angles {
    inclination: -15_310,
    periapsis_argument: 102_937_681_930,
  })

  mars = system.add(star, mars_orbit, Angles {
    inclination: 1_849_691_420,
    ascending_node: 49_559_538_910,
    periapsis_argument: -73_503_168_500,
  })

  expect seen(system, mars, 115_250_000, from: earth)
    == "(50372540, -23123875, -6456350), (-4397, -9787, 783), 55801352"
}

test "the farthest that two bodies can be apart fits in an Int" {
  var system = System()
  _ = system.add(star, Orbit(widest))
  _ = system.add(star, Orbit(widest), degrees(0, 0, 180))

  state = system.state_at(2, 1 << 55, from: 1)
  expect (state.position.x - 4_611_686_016_121_544_895).abs() <= 47
  expect (state.distance - 4_611_686_016_121_544_895).abs() <= 47
}

test "eight levels add up their rounded velocities" {
  expect seen(chain_of_eight(), 8, 0) == "(8000, 0, 0), (0, 1256, 0), 8000"
}
