import orbits { Elements, Orbit, System, Vector3, star }
import ./samples { AnyBody, circle, degrees, slowed, small_circle }

// The parent is usually one of the latest bodies, so that systems grow deep.
data Addition { body: AnyBody, steps_back: u8 }

// A quarter of each limit lets a few moons in before one is refused.
fn offer(edit system: System, addition: Addition) {
  drawn = addition.body.elements()
  size = drawn.semi_major_axis.ceil_div(4)
  orbit = Orbit(slowed(Elements { ..drawn, semi_major_axis: size, velocity_ticks: 1 }, 1 << 58))
  count = system.count()
  parent = (count - 1 - Int(addition.steps_back) % 4).floor_mod(count)
  number = system.add(parent, orbit, addition.body.angles()) catch _ {
    expect system.count() == count
    return
  }

  expect number == count
}

fn system_of(additions: [Addition]) -> System {
  var system = System()
  for addition in additions { offer(edit system, addition) }
  system
}

fn sum(a: Vector3, b: Vector3) -> Vector3 { Vector3 { x: a.x + b.x, y: a.y + b.y, z: a.z + b.z } }

test "A from B, plus B from C, is A from C" (additions: [Addition; 16], time: Int, third: u8) {
  system = system_of(additions)
  c = Int(third) % system.count()
  for a in 0..system.count() {
    whole = system.state_at(a, time, from: c)
    for b in 0..system.count() {
      (first, second) = (system.state_at(a, time, from: b), system.state_at(b, time, from: c))
      expect sum(first.position, second.position) == whole.position
      expect sum(first.velocity, second.velocity) == whole.velocity
    }
  }
}

test "a distance is the position's length, to the nearest unit" (
  additions: [Addition; 16],
  time: Int,
) {
  system = system_of(additions)
  for body in 0..system.count() {
    for from in 0..system.count() {
      Vector3 { x, y, z } = system.position_at(body, time, from)
      distance = i128(system.distance_at(body, time, from))
      square = i128(x) * x + i128(y) * y + i128(z) * z
      expect distance == 0 or (2 * distance - 1) * (2 * distance - 1) < 4 * square
      expect distance >= 0 and 4 * square < (2 * distance + 1) * (2 * distance + 1)
    }
  }
}

test "later bodies change no answer about earlier ones" (additions: [Addition; 16], time: Int) {
  (before, after) = (system_of(additions[..8]), system_of(additions))
  for body in 0..before.count() {
    for from in 0..before.count() {
      expect after.state_at(body, time, from) == before.state_at(body, time, from)
    }
  }
}

test "two chains at the limits of depth, size and speed can see each other" {
  // With 2 pi taken as 710 / 113, each chain's speeds add up to a shade under 2^60.
  link = Orbit(Elements { ..circle(1 << 57, 710).elements, velocity_ticks: 113 })
  var system = System()
  for argument in [0, 180] {
    var parent = star
    for _ in 0..8 { parent = system.add(parent, link, degrees(0, 0, argument)) }
  }

  state = system.state_at(8, 0, from: 16)
  expect state.position == Vector3 { x: 1 << 61, y: 0, z: 0 }
  expect state.velocity == Vector3 { x: 0, y: 16 * link.state_at(0).velocity.y, z: 0 }
  expect state.distance == 1 << 61
}

test "a system holds more bodies than 16 bits can number" {
  var system = System()
  orbit = small_circle()
  for number in 1..=70_000 { expect system.add(number / 10, orbit) == number }
  expect system.position_at(70_000, 0, from: 1) == Vector3 { x: 4_000, y: 0, z: 0 }
}
