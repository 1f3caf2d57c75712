// A game whose own claims rest on the package's.
import orbits { Orbit, State }

pub fn reflect(orbit: Orbit, time: Int, other: Int) -> State {
  proved require time + other == 2 * orbit.elements.periapsis_time
  claim result.position.y == -orbit.state_at(time).position.y

  proof orbits.way_back_mirrors_way_out(orbit, time, other, 0)
  orbit.state_at(other)
}

fn main() {}
