import orbits { Angles, ChangeRefused, Elements, Orbit, System, star }
import ./helpers { chain_of_eight, seen }
import ./samples { circle, degrees, large_circle, per_two_ticks, small_circle, widest }

// Body 9 goes round the star.
fn chain_and_planet() -> System {
  var system = chain_of_eight()
  _ = system.add(star, large_circle())
  system
}

test "a changed body keeps its number, and is on its new orbit at every date" {
  var system = System()
  _ = system.add(star, large_circle(), degrees(90, 90, 0))
  elements = Elements { semi_major_axis: 2_000_000, eccentricity: 500_000_000, period: 1_131 }
  system.change(1, star, Orbit(elements))

  expect system.count() == 2
  body = system.body(1) else panic("it was added")
  expect (body.parent, body.orbit.elements, body.angles) == (star, elements, degrees(0, 0, 0))
  expect seen(system, 1, 0) == "(1000000, 0, 0), (0, 19245, 0), 1000000"
  expect seen(system, 1, each(123, -1_008)) == "(-159376, 1571628, 0), (-12764, 5120, 0), 1579688"
}

test "a body can go round one that was added later, and come back" {
  var system = System()
  _ = system.add(star, large_circle())
  _ = system.add(1, small_circle())
  _ = system.add(star, large_circle(), degrees(90, 90, 0))
  between_planets = "(-987688, 831254, 156434), (2457, -17972, 15515), 1300378"
  at_first = "(987688, 157434, 0), (-2614, 15515, 0), 1000157"
  expect seen(system, 3, 10, from: 1) == between_planets
  expect seen(system, 2, 10) == at_first

  system.change(2, 3, small_circle(), degrees(180, 0, 0))
  expect seen(system, 2, 10, from: 3) == "(0, -1000, 0), (-157, 0, 0), 1000"
  expect seen(system, 2, 10) == "(0, 986688, 156434), (-157, -2457, 15515), 999012"
  expect seen(system, 2, 10, from: 1) == "(-987688, 830254, 156434), (2300, -17972, 15515), 1299739"
  expect seen(system, 3, 10, from: 1) == between_planets

  system.change(2, 1, small_circle())
  expect seen(system, 2, 10) == at_first
}

test "a moon goes with its planet, on its own orbit as before" {
  var system = System()
  _ = system.add(star, large_circle())
  _ = system.add(1, small_circle())
  system.change(1, star, large_circle(), degrees(90, 90, 0))
  expect seen(system, 2, 100, from: 1) == "(-1000, 0, 0), (0, -157, 0), 1000"
  expect seen(system, 2, 100) == "(-1000, 0, 1000000), (0, -15865, 0), 1000000"
}

test "a refused change names the first reason, and a later body is judged by the changed system" {
  var system = chain_and_planet()
  large_and_fast = circle(1 << 60, 4)
  mismatched = per_two_ticks(large_and_fast)
  for number in [star, 10, -1, Int.min_value(), Int.max_value()] {
    expect system.change(number, 10, mismatched) fails :number
  }

  expect system.change(9, 10, mismatched) fails :place(:parent)
  expect system.change(9, 8, mismatched) fails :place(:depth)
  expect system.change(9, 7, mismatched) fails :place(:velocity_ticks)
  expect system.change(9, 7, large_and_fast) fails :place(:size)
  expect system.change(9, star, large_and_fast) fails :place(:speed)
  expect system.change(1, star, per_two_ticks(small_circle())) fails :place(:velocity_ticks)
  expect system.count() == 10
  expect seen(system, 9, 0) == "(1000000, 0, 0), (0, 15708, 0), 1000000"

  system.change(5, star, small_circle())
  expect system.add(8, small_circle()) == 10
  expect seen(system, 10, 0) == "(5000, 0, 0), (0, 785, 0), 5000"
  expect seen(system, 10, 0, from: 4) == "(1000, 0, 0), (0, 157, 0), 1000"
}

test "a body's old orbit doesn't count towards size" {
  var system = System()
  _ = system.add(star, Orbit(widest))
  system.change(1, star, Orbit(widest), degrees(0, 0, 180))
  expect system.add(1, small_circle()) fails :size

  system.change(1, star, large_circle())
  expect system.add(1, small_circle()) == 2
  expect seen(system, 2, 0) == "(1001000, 0, 0), (0, 15865, 0), 1001000"
}

test "an only body can't change the velocity ticks" {
  var system = System()
  _ = system.add(star, small_circle())
  expect system.change(1, star, per_two_ticks(small_circle())) fails :place(:velocity_ticks)
}

test "a body can't go round itself, or anything that goes with it" {
  var system = chain_and_planet()
  orbit = each(small_circle(), per_two_ticks(small_circle()))
  expect system.change(3, each(3..9), orbit) fails :cycle
  expect seen(system, 8, 0) == "(8000, 0, 0), (0, 1256, 0), 8000"
}

test "what goes with a body has to stay within eight levels" {
  var system = chain_and_planet()
  expect system.change(1, 9, small_circle()) fails :carried(:depth)
  system.change(2, 9, small_circle())
  expect system.add(8, small_circle()) fails :depth

  // Body 1 has no moon now, so it fits at the last level.
  system.change(1, 7, small_circle())
  expect system.position_at(1, 0).x == 1_007_000
}

test "what goes with a body has to stay within the limits on size and speed" {
  var system = System()
  fast = circle(1 << 57, 1)
  _ = system.add(star, small_circle())
  _ = system.add(1, fast)
  _ = system.add(1, circle(1 << 59, 1_000))

  expect system.change(1, star, fast) fails :carried(:speed)
  expect system.change(1, star, circle((1 << 59) + 1, 1_000)) fails :carried(:size)
  system.change(1, star, circle(1 << 59, 1_000))
  expect system.add(3, circle(1, 1_000)) fails :size

  // This is too fast for body 2, and too large for body 3.
  expect system.change(1, star, circle(3 << 58, 8)) fails :carried(:size)
}

test "a body's own reason comes before any of its moons'" {
  var system = chain_and_planet()
  expect system.change(1, 9, circle(1 << 59, 1)) fails :place(:speed)
}

test "each refusal of a change says what was wrong" {
  reasons: List<ChangeRefused> = [:number, :cycle, :place(:depth), :carried(:depth)]
  expect reasons.map(reason => "{reason}") == [
    "only a body that was added can be changed",
    "a body can't go round itself, or round a body that goes with it",
    "a body must be at most 8 levels below the star",
    "a body that goes with the changed one wouldn't fit: "
      + "a body must be at most 8 levels below the star",
  ]
}

// If a change looked at every body, or at a ship's siblings, this would run out of time.
test "each ship of a large fleet can burn, and a planet can take them all along" {
  var system = System()
  orbit = small_circle()
  for _ in 0..2 { _ = system.add(star, orbit) }
  ships = 200_000
  for _ in 0..ships { _ = system.add(1, orbit) }

  // This step is prime, so every ship has a turn.
  for turn in 0..ships { system.change(3 + turn * 7_919 % ships, 2, orbit) }

  system.change(2, 1, large_circle())
  for ship in 3..system.count() by 1_000 { expect system.position_at(ship, 0).x == 1_002_000 }
}
