// Times each call on orbits from a circle to the most stretched, at dates from all over an Int.
import orbits { Angles, Elements, Orbit, System, star }
import random
import extra/timing

fn main() {
  var rng = random.new(1)
  times = List.filled_by(4_096, _ => rng.below(Int.max_value()))
  for eccentricity in [0, 16_708_600, 967_140_000, 999_999_999] {
    elements = Elements { semi_major_axis: 1 << 42, eccentricity, period: 2_376_918_432_000 }
    orbit = Orbit(elements)
    dates = timing.inputs(times)
    distances = timing.inputs(times.map(time => orbit.distance_at(time)))
    report = timing.run((edit bench) => {
      bench.time(
        "new, and one call",
        dates,
        time => Orbit(Elements { ..elements, periapsis_time: time }).distance_at(0),
      )
      bench.time("position_at", dates, time => orbit.position_at(time))
      bench.time("distance_at", dates, time => orbit.distance_at(time))
      bench.time("state_at", dates, time => orbit.state_at(time))
      bench.time("next_crossing", distances, distance => orbit.next_crossing(distance, 0))
    })

    Console.print("eccentricity {eccentricity}\n{report.text()}")
  }

  for chains in [2, 100_000] { time_system(chains, times) }
  for ships in [16, 1_000_000] { time_fleet(ships) }
}

// Each chain has eight levels, so bodies 8 and 16 have the most orbits between them that any can.
fn time_system(chains: Int, times: [Int]) {
  orbit = Orbit(Elements { semi_major_axis: 1 << 42, eccentricity: 16_708_600, period: 1 << 41 })
  angles = Angles { inclination: 1 << 33, ascending_node: 1 << 36, periapsis_argument: 1 << 38 }
  var system = System()
  for _ in 0..chains {
    var parent = star
    for _ in 0..8 { parent = system.add(parent, orbit, angles) }
  }

  dates = timing.inputs(times)
  report = timing.run((edit bench) => {
    bench.time("position_at, 1 orbit", dates, time => system.position_at(8, time, from: 7))
    bench.time("distance_at, 1 orbit", dates, time => system.distance_at(8, time, from: 7))
    bench.time("state_at, 1 orbit", dates, time => system.state_at(8, time, from: 7))
    bench.time("state_at, 16 orbits", dates, time => system.state_at(8, time, from: 16))
  })

  Console.print("a system of {system.count()} bodies\n{report.text()}")
}

// Every ship goes round one of two planets, so each has a great many siblings. Body 3 has a probe.
fn time_fleet(ships: Int) {
  orbit = Orbit(Elements { semi_major_axis: 1 << 42, eccentricity: 16_708_600, period: 1 << 41 })
  var system = System()
  for parent in [star, star, 1, 3] { _ = system.add(parent, orbit) }
  for _ in 0..ships { _ = system.add(1, orbit) }

  var rng = random.new(1)
  burns = timing.inputs(List.filled_by(4_096, _ => Burn {
    ship: 5 + rng.below(ships),
    planet: 1 + rng.below(2),
    angles: Angles { inclination: rng.below(1 << 38), periapsis_argument: rng.below(1 << 38) },
  }))

  // Additions have a system of their own, so that the fleet keeps its size.
  var growing = copy system
  report = timing.run(timing.Options { time_per_case: 100ms }, (edit bench) => {
    bench.time("add", burns, burn => growing.add(burn.planet, orbit, burn.angles))
    bench.time("change, a lone ship", burns, burn => {
      system.change(burn.ship, burn.planet, orbit, burn.angles)
      system.count()
    })

    bench.time("change, with a probe", burns, burn => {
      system.change(3, burn.planet, orbit, burn.angles)
      system.count()
    })
  })

  Console.print("a fleet of {ships} ships\n{report.text()}")
}

data Burn { ship: Int, planet: Int, angles: Angles }
