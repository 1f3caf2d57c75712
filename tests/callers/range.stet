// A game whose claim rests on a law about `distance_at`, which it never calls.
import orbits { Elements, Orbit, System, star }

fn range(orbit: Orbit, time: Int) -> Int {
  claim result == orbit.distance_at(time)

  // This is cited to test the law, so don't prune it.
  proof orbits.calls_agree(orbit, time)
  orbit.state_at(time).distance
}

fn main() {
  orbit = Orbit(Elements { semi_major_axis: 1_000, eccentricity: 0, period: 40 })
  var system = System()
  _ = system.add(star, orbit)
  Console.print("{range(orbit, 10)}")
}
