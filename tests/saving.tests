import orbits { Angles, Elements, InvalidSave, System, star }
import ./helpers { reloaded, seen, with_planet }
import ./samples { AnyBody, degrees, large_circle, small_circle }

test "a body that goes round a later one is loaded" {
  var system = System()
  _ = system.add(star, small_circle())
  _ = system.add(star, large_circle(), degrees(90, 90, 0))
  system.change(1, 2, small_circle())

  var loaded = reloaded(system)
  expect loaded.count() == 3
  expect loaded.body(1)?.parent == 2
  expect seen(loaded, 1, 10) == "(0, 988688, 156434), (-157, -2457, 15515), 1000987"
  expect loaded.add(4, small_circle()) fails :parent
  expect loaded.add(1, small_circle()) == 3
}

test "a system with only its star is loaded" { expect reloaded(System()).count() == 1 }

test "a chain that runs from the last body to the first is loaded" {
  var system = System()
  for _ in 1..=8 { _ = system.add(star, small_circle()) }
  for number in 1..=7 { system.change(number, number + 1, small_circle()) }

  var loaded = reloaded(system)
  expect seen(loaded, 1, 0) == "(8000, 0, 0), (0, 1256, 0), 8000"
  expect loaded.add(1, small_circle()) fails :depth
  expect loaded.change(8, 1, small_circle()) fails :cycle
}

// If loading looked at every body for each one, this would run out of time.
test "a large fleet that goes round the last body is loaded" {
  var system = System()
  orbit = small_circle()
  for _ in 1..=200_000 { _ = system.add(star, orbit) }
  planet = system.add(star, large_circle())
  for ship in 1..planet { system.change(ship, planet, orbit) }

  expect seen(reloaded(system), 200_000, 0) == "(1001000, 0, 0), (0, 15865, 0), 1001000"
}

test "a body of any size, shape and tilt reads back the same" (body: AnyBody, time: Int) {
  system = with_planet(body.elements(), body.angles())
  loaded = reloaded(system)
  got = loaded.body(1) else panic("it was saved")
  expect (got.parent, got.orbit.elements, got.angles) == (star, body.elements(), body.angles())
  expect loaded.state_at(1, time) == system.state_at(1, time)
}

// Players keep their saves, so this order can never change.
const planet_and_moon = [
  3,
  2, 1_000, 5, 40, -7, 60, 11, 12, 13,
  0, 1_000_000, 0, 400, 0, 60, 0, 0, 0,
]

test "a save is the count, and then each body's parent, elements and angles" {
  system = System.load(planet_and_moon)
  moon = system.body(1) else panic("it was saved")
  expect moon.parent == 2
  expect moon.angles == Angles { inclination: 11, ascending_node: 12, periapsis_argument: 13 }
  expect moon.orbit.elements == Elements {
    semi_major_axis: 1_000,
    eccentricity: 5,
    period: 40,
    periapsis_time: -7,
    velocity_ticks: 60,
  }

  expect system.save() == planet_and_moon[..]
  expect System().save() == [1]
}

test "a save that was cut short anywhere, or has more after it, is refused" {
  expect System.load(planet_and_moon[..each(0..19)]) fails :length
  expect System.load(planet_and_moon[..] + List.filled(each(1, 9), 0)) fails :length
}

fn load_with(at: Int, value: Int) -> System {
  var numbers = planet_and_moon
  numbers[at] = value
  System.load(numbers)
}

test "a save that no system could have made is refused" {
  expect load_with(0, each(-1, 0, Int.max_value())) fails :length
  expect load_with(1, each(-1, 1, 3)) fails :body(1)  // Its parent is no body, or itself.
  expect load_with(4, 0) fails :body(1)               // Its period is unsupported.
  expect load_with(10, 1) fails :body(2)              // Each goes round the other.
  expect load_with(11, 1 << 60) fails :body(1)        // Its planet leaves it no room.
  expect load_with(15, 1) fails :body(2)              // The velocity ticks differ.
}

// The save of some bodies with these parents, which are all on the same circle.
fn circles_round(parents: [Int], size: Int, period: Int) -> List<Int> {
  var numbers: List<Int> = [parents.size + 1]
  for parent in parents { numbers.extend([parent, size, 0, period, 0, 1, 0, 0, 0]) }
  numbers
}

test "a save with nine levels is refused at the body that loading had reached" {
  expect System.load(circles_round([0, 1, 2, 3, 4, 5, 6, 7, 8], 1_000, 40)) fails :body(9)
  expect System.load(circles_round([2, 3, 4, 5, 6, 7, 8, 9, 0], 1_000, 40)) fails :body(8)
}

test "a save's speeds add up over ancestors, and not over siblings" {
  expect System.load(circles_round([star, star], 1 << 57, 1)) succeeds
  expect System.load(circles_round([star, 1], 1 << 57, 1)) fails :body(2)
}

// What demo/save.stet saves.
const demo_save = [3, 2, 1_000, 0, 40, 0, 1, 0, 0, 0, 0, 1_000_000, 0, 400, 0, 1, 0, 0, 0]

test "a damaged save loads if it still describes a system" {
  var damaged = demo_save
  damaged[2] = 2_000
  system = System.load(damaged)
  expect system.save() == damaged[..]
  expect seen(system, 1, 10) == "(987688, 158434, 0), (-2771, 15515, 0), 1000314"
}

test "a refusal leaves no mark on a save, and an angle is saved as it was given" {
  var system = System.load(demo_save)
  expect system.change(2, 1, large_circle()) fails :cycle
  expect system.add(3, small_circle()) fails :parent
  expect system.save() == demo_save[..]

  system.change(1, star, small_circle(), degrees(-330, 0, 0))
  expect system.save()
    == [3, 0, 1_000, 0, 40, 0, 1, -330_000_000_000, 0, 0, 0, 1_000_000, 0, 400, 0, 1, 0, 0, 0]
}

test "each refusal of a save says what was wrong" {
  reasons: List<InvalidSave> = [:length, :body(2)]
  expect reasons.map(reason => "{reason}") == [
    "a save must have the count of its bodies, and 9 numbers for each but the star",
    "body 2 of the save isn't one that the system could have",
  ]
}
