// A game that proves that it can't panic in the package, as README.md tells it to. Every public
// call belongs here, with any arguments.
import orbits { Crossing, Elements, Orbit, State, Vector }

pub fn load(elements: Elements) -> Orbit {
  claim never panics
  claim terminates

  Orbit(elements)
}

pub fn locate(orbit: Orbit, time: Int) -> (Vector, Int, State) {
  claim never panics
  claim terminates
  claim never allocates

  (orbit.position_at(time), orbit.distance_at(time), orbit.state_at(time))
}

pub fn next_alarm(orbit: Orbit, distance: Int, now: Int) -> Crossing? {
  claim never panics
  claim terminates
  claim never allocates

  orbit.next_crossing(distance, after: now)
}

// Allocation is only checked in code that's built.
fn main() {
  number = Env.args().size
  orbit = load(Elements { semi_major_axis: number, eccentricity: number, period: number })
  _ = locate(orbit, number)
  _ = next_alarm(orbit, number, number)
}
