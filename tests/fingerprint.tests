// Saved games and multiplayer peers rely on the exact bits, which a change could alter while
// staying within the model's bounds. If this fails, the new version can't be mixed with the old
// one. test/targets.sh runs these on the other targets too.
import orbits { Angles, Elements, Orbit, System }
import random { Rng }
import ./samples { corners, earth, halley }

fn mix(hash: u64, number: Int) -> u64 {
  (hash ^ u64.wrap(number)).rotate_left(23) *% 0x100_0000_01b3
}

test "the answers are the same bits as ever" {
  var hash: u64 = 0
  for elements in corners() + [earth, halley] {
    orbit = Orbit(elements)
    for bits in 0..62 {
      time = (1 << bits) / 3 * 5 - 1_000
      state = orbit.state_at(time)
      crossing = orbit.next_crossing(state.distance, time)
      for vector in [state.position, state.velocity] { hash = mix(mix(hash, vector.x), vector.y) }
      hash = mix(mix(hash, state.distance), crossing?.time else time)
    }
  }

  expect hash.hex(16) == "2e4739c643dbb9fc"
}

// Returns a number from 1 to 2^width, with every width as likely as any other.
fn draw(edit rng: Rng, width: Int) -> Int {
  bits = rng.below(width + 1)
  1 + rng.below(1 << bits)
}

fn draw_time(edit rng: Rng) -> Int { rng.below(Int.max_value()) - rng.below(Int.max_value()) }

// Some of these are too fast to be supported.
fn draw_elements(edit rng: Rng) -> Elements {
  offset = (draw(edit rng, 30) - 1) % 1_000_000_000
  Elements {
    semi_major_axis: draw(edit rng, 62),
    eccentricity: [offset, 999_999_999 - offset, rng.below(1_000_000_000)][rng.below(3)],
    period: draw(edit rng, 56),
    periapsis_time: draw_time(edit rng),
    velocity_ticks: draw(edit rng, 40),
  }
}

fn mix_answers(hash: u64, orbit: Orbit, time: Int) -> u64 {
  state = orbit.state_at(time)
  position = orbit.position_at(time)
  var numbers: List<Int> = [state.distance, orbit.distance_at(time)]
  for vector in [position, state.position, state.velocity] { numbers.extend([vector.x, vector.y]) }
  for distance in [state.distance - 1, state.distance] {
    if orbit.next_crossing(distance, time / 2) is some(crossing) {
      numbers.extend([crossing.time, Int(crossing.direction)])
    }
  }

  var mixed = hash
  for number in numbers { mixed = mix(mixed, number) }
  mixed
}

// A seed gives the same numbers on every target and in later versions of Stet.
test "orbits of every size, shape and period give the same bits as ever" {
  var rng = random.new(2027), hash: u64 = 0, refused = 0
  for index in 0..3_000 {
    drawn = draw_elements(edit rng)

    // The last bits of the arithmetic only show in the answers of a large orbit.
    elements = if index % 2 == 0 {
      drawn
    } else {
      Elements { ..drawn, semi_major_axis: (1 << 62) - index, velocity_ticks: 1 }
    }

    orbit = Orbit(elements) catch :speed {
      refused += 1
      hash = mix(hash, index)
      continue
    }

    periapsis = elements.periapsis_time.floor_mod(elements.period)
    for time in [
      draw_time(edit rng),
      periapsis + draw(edit rng, 56),
      periapsis + elements.period / 2 - draw(edit rng, 56),
    ] {
      hash = mix_answers(hash, orbit, time)
    }
  }

  expect refused == 357
  expect hash.hex(16) == "2dbb10facc5a2ac9"
}

// Some of these are too deep, too large or too fast.
fn draw_system(edit rng: Rng) -> System {
  var system = System()
  for index in 0..30 {
    drawn = draw_elements(edit rng)
    semi_major_axis = if index % 2 == 0 { drawn.semi_major_axis } else { 1 + rng.below(1 << 59) }
    orbit = Orbit(Elements { ..drawn, semi_major_axis, velocity_ticks: 1 }) catch :speed {
      continue
    }

    angles = Angles {
      inclination: draw_time(edit rng),
      ascending_node: draw_time(edit rng),
      periapsis_argument: draw_time(edit rng),
    }

    parent = system.count() - 1 - rng.below(min(system.count(), 3))
    _ = system.add(parent, orbit, angles) catch _ { continue }
  }

  system
}

test "systems give the same bits as ever" {
  var rng = random.new(2027), hash: u64 = 0, bodies = 0
  for _ in 0..100 {
    system = draw_system(edit rng)
    bodies += system.count()
    for body in 0..system.count() {
      time = draw_time(edit rng)
      state = system.state_at(body, time, from: rng.below(system.count()))
      for vector in [state.position, state.velocity] {
        hash = mix(mix(mix(hash, vector.x), vector.y), vector.z)
      }

      hash = mix(hash, state.distance)
    }
  }

  expect bodies == 1_861
  expect hash.hex(16) == "4c0e3d9e11fa9c64"
}
