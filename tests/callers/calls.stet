// Each of the package's calls, on a line of its own. test/each_call.sh makes a game of each line.
import orbits { Body, Crossing, Elements, Orbit, State, State3, System, Vector, Vector3 }

pub fn orbit_new(elements: Elements) -> Orbit { Orbit(elements) }
pub fn orbit_position_at(orbit: Orbit, n: Int) -> Vector { orbit.position_at(n) }
pub fn orbit_distance_at(orbit: Orbit, n: Int) -> Int { orbit.distance_at(n) }
pub fn orbit_state_at(orbit: Orbit, n: Int) -> State { orbit.state_at(n) }
pub fn orbit_next_crossing(orbit: Orbit, n: Int) -> Crossing? { orbit.next_crossing(n, n) }

pub fn system_new() -> System { System() }
pub fn system_count(system: System) -> Int { system.count() }
pub fn system_body(system: System, n: Int) -> Body? { system.body(n) }
pub fn system_add(edit system: System, n: Int, orbit: Orbit) -> Int { system.add(n, orbit) }
pub fn system_change(edit system: System, n: Int, orbit: Orbit) { system.change(n, 1, orbit) }
pub fn system_position_at(system: System, n: Int) -> Vector3 { system.position_at(n, n) }
pub fn system_distance_at(system: System, n: Int) -> Int { system.distance_at(n, n) }
pub fn system_state_at(system: System, n: Int) -> State3 { system.state_at(n, n) }

fn main() {}
