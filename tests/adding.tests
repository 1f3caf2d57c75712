import orbits { Angles, Elements, NoSuchBody, Orbit, Refused, System, star }
import ./helpers { chain_of_eight }
import ./samples { circle, degrees, earth, halley, per_two_ticks, small_circle, widest }

test "a system begins with only its star" {
  system = System()
  expect system.count() == 1
  expect system.body(star) is none

  number = each(1, -1, Int.min_value(), Int.max_value())
  expect system.body(number) fails NoSuchBody { .. }
}

test "a body reads back as it was given" (angles: Angles) {
  var system = System()
  expect system.add(star, Orbit(halley), angles) == 1
  expect system.add(1, Orbit(earth)) == 2
  expect system.count() == 3

  planet = system.body(1) else panic("it was added")
  expect (planet.parent, planet.orbit.elements, planet.angles) == (star, halley, angles)
  moon = system.body(2) else panic("it was added")
  expect (moon.parent, moon.orbit.elements, moon.angles) == (1, earth, degrees(0, 0, 0))
}

test "a ninth level is refused, and uses no number" {
  var system = chain_of_eight()
  expect system.add(8, small_circle()) fails :depth
  expect system.count() == 9
  expect system.add(7, small_circle()) == 9
}

test "the widest planet has no room for a moon, but may have a twin" {
  var system = System()
  expect system.add(star, Orbit(widest)) == 1

  moon = circle(1, 40)
  mismatched = per_two_ticks(moon)
  expect system.add(1, moon) fails :size
  expect system.add(1, mismatched) fails :velocity_ticks
  expect system.add(7, mismatched) fails :parent
  expect system.add(star, Orbit(widest), degrees(0, 0, 180)) == 2
}

test "speeds add up over ancestors, and not over siblings" {
  var system = System()
  fast = circle(1 << 57, 1)
  expect system.add(star, fast) == 1
  expect system.add(1, fast) fails :speed
  expect system.add(star, fast) == 2
}

test "sizes may add up to exactly 2^60" {
  var system = System()
  for parent in 0..3 { _ = system.add(parent, circle(1 << 58, 1_000)) }
  expect system.add(3, circle((1 << 58) + 1, 1_000)) fails :size
  expect system.add(3, circle(1 << 58, 1_000)) == 4
}

test "a refusal names the first reason that applies" {
  var system = chain_of_eight()
  large_and_fast = circle(1 << 60, 4)
  mismatched = per_two_ticks(large_and_fast)
  expect system.add(each(9, -1, Int.min_value(), Int.max_value()), mismatched) fails :parent
  expect system.add(8, mismatched) fails :depth
  expect system.add(each(star, 7), mismatched) fails :velocity_ticks
  expect system.add(7, large_and_fast) fails :size
  expect system.add(star, large_and_fast) fails :speed
}

test "a first body that's refused doesn't settle the velocity ticks" {
  var system = System()
  expect system.add(star, circle(1 << 62, 1 << 56)) fails :size
  expect system.add(star, Orbit(earth)) == 1
}

test "the limit on total speed falls where mpmath puts it, for every shape" {
  // These orbits differ only in size. The last column is the most that their sizes may add up to.
  for (eccentricity, period, velocity_ticks, largest) in [
    (0, 1, 1, 183_493_156_455_125_076),
    (16_708_600, 1_000, 7_000, 25_778_919_081_761_824),
    (967_140_000, 3, 1, 71_147_111_197_654_849),
    (999_999_999, 1, 1, 4_103_031_713_422),
    (999_999_998, 1 << 56, 1 << 42, 95_069_193_788_121_322),
  ] {
    eighth = Elements { semi_major_axis: largest / 8, eccentricity, period, velocity_ticks }
    var system = System()
    for parent in 0..7 { _ = system.add(parent, Orbit(eighth)) }

    room = largest - 7 * eighth.semi_major_axis
    expect system.add(7, Orbit(Elements { ..eighth, semi_major_axis: room + 1 })) fails :speed
    expect system.add(7, Orbit(Elements { ..eighth, semi_major_axis: room - (largest >> 46) })) == 8
  }
}

test "each of a system's failures says what was wrong" {
  expect Refused.all.map(reason => "{reason.name}: {reason}") == [
    "parent: a body's parent must already be in the system",
    "depth: a body must be at most 8 levels below the star",
    "velocity_ticks: a body's velocity_ticks must be the same as body 1's",
    "size: a body's semi-major axis and its ancestors' must add up to at most 2^60",
    "speed: a body's top speed and its ancestors' must add up to at most 2^60",
  ]

  expect "{NoSuchBody { number: -1 }}" == "the system has no body -1"
}
