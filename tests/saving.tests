import orbits { System, star }
import ./samples { degrees, large_circle, reloaded, seen, small_circle }

test "a body that goes round a later one is loaded" {
  var system = System()
  _ = system.add(star, small_circle())
  _ = system.add(star, large_circle(), degrees(90, 90, 0))
  system.change(1, 2, small_circle())

  var loaded = reloaded(system)
  expect loaded.count() == 3
  expect loaded.body(1)?.parent == 2
  expect seen(loaded, 1, 10) == "(0, 988688, 156434), (-157, -2457, 15515), 1000987"
  expect loaded.add(4, small_circle()) fails :parent
  expect loaded.add(1, small_circle()) == 3
}

test "a system with only its star is loaded" { expect reloaded(System()).count() == 1 }

test "a chain that runs from the last body to the first is loaded" {
  var system = System()
  for _ in 1..=8 { _ = system.add(star, small_circle()) }
  for number in 1..=7 { system.change(number, number + 1, small_circle()) }

  var loaded = reloaded(system)
  expect seen(loaded, 1, 0) == "(8000, 0, 0), (0, 1256, 0), 8000"
  expect loaded.add(1, small_circle()) fails :depth
  expect loaded.change(8, 1, small_circle()) fails :cycle
}

// If loading looked at every body for each one, this would run out of time.
test "a large fleet that goes round the last body is loaded" {
  var system = System()
  orbit = small_circle()
  for _ in 1..=200_000 { _ = system.add(star, orbit) }
  planet = system.add(star, large_circle())
  for ship in 1..planet { system.change(ship, planet, orbit) }

  expect seen(reloaded(system), 200_000, 0) == "(1001000, 0, 0), (0, 15865, 0), 1001000"
}
