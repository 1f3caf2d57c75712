// Builds systems for the tests, and reads them back.
import orbits { Angles, Elements, Orbit, System, Vector3, star }
import ./samples { small_circle }

pub fn with_planet(elements: Elements, angles: Angles) -> System {
  var system = System()
  _ = system.add(star, Orbit(elements), angles)
  system
}

// Bodies 1 to 8 each go round the one before, on small circles.
pub fn chain_of_eight() -> System {
  var system = System()
  for parent in 0..8 { expect system.add(parent, small_circle()) == parent + 1 }
  system
}

pub fn reloaded(system: System) -> System { System.load(system.save()) }

// Writes out the position, velocity and distance, and checks that the three questions agree.
pub fn seen(system: System, body: Int, time: Int, from: Int = star) -> Text {
  state = system.state_at(body, time, from)
  expect system.position_at(body, time, from) == state.position
  expect system.distance_at(body, time, from) == state.distance
  "{written(state.position)}, {written(state.velocity)}, {state.distance}"
}

fn written(vector: Vector3) -> Text { "({vector.x}, {vector.y}, {vector.z})" }
