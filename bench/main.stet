// Times each call on orbits from a circle to the most stretched, at dates from all over an Int.
import orbits { Elements, Orbit }
import random
import extra/timing

fn main() {
  var rng = random.new(1)
  times = List.filled_by(4_096, _ => rng.below(Int.max_value()))
  for eccentricity in [0, 16_708_600, 967_140_000, 999_999_999] {
    elements = Elements { semi_major_axis: 1 << 42, eccentricity, period: 2_376_918_432_000 }
    orbit = Orbit(elements)
    dates = timing.inputs(times)
    distances = timing.inputs(times.map(time => orbit.distance_at(time)))
    report = timing.run((edit bench) => {
      bench.time(
        "new, and one call",
        dates,
        time => Orbit(Elements { ..elements, periapsis_time: time }).distance_at(0),
      )
      bench.time("position_at", dates, time => orbit.position_at(time))
      bench.time("state_at", dates, time => orbit.state_at(time))
      bench.time("next_crossing", distances, distance => orbit.next_crossing(distance, 0))
    })

    Console.print("eccentricity {eccentricity}\n{report.text()}")
  }
}
