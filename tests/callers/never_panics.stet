// A game that proves that it can't panic in the package, as README.md tells it to. Every public
// call belongs here, with any arguments.
import orbits { Angles, Body, Crossing, Elements, Orbit, State, State3, System, Vector, Vector3 }

pub fn make_orbit(elements: Elements) -> Orbit {
  claim never panics
  claim terminates

  Orbit(elements)
}

pub fn locate(orbit: Orbit, time: Int) -> (Vector, Int, State) {
  claim never panics
  claim terminates
  claim never allocates

  (orbit.position_at(time), orbit.distance_at(time), orbit.state_at(time))
}

pub fn next_alarm(orbit: Orbit, distance: Int, now: Int) -> Crossing? {
  claim never panics
  claim terminates
  claim never allocates

  orbit.next_crossing(distance, after: now)
}

pub fn discover(edit system: System, parent: Int, orbit: Orbit, angles: Angles) -> Int {
  claim never panics
  claim terminates

  system.add(parent, orbit, angles)
}

pub fn burn(edit system: System, ship: Int, parent: Int, orbit: Orbit, angles: Angles) {
  claim never panics
  claim terminates

  system.change(ship, parent, orbit, angles)
}

pub fn look_up(system: System, number: Int) -> (Int, Body?) {
  claim never panics
  claim terminates
  claim never allocates

  (system.count(), system.body(number))
}

pub fn observe(system: System, body: Int, time: Int, from: Int) -> (Vector3, Int, State3) {
  claim never panics
  claim terminates
  claim never allocates

  (
    system.position_at(body, time, from),
    system.distance_at(body, time, from),
    system.state_at(body, time, from),
  )
}

pub fn save(system: System) -> List<Int> {
  claim never panics
  claim terminates

  system.save()
}

pub fn load(numbers: [Int]) -> System {
  claim never panics
  claim terminates

  System.load(numbers)
}

// Allocation is only checked in code that's built.
fn main() {
  number = Env.args().size
  orbit = make_orbit(Elements { semi_major_axis: number, eccentricity: number, period: number })
  _ = locate(orbit, number)
  _ = next_alarm(orbit, number, number)

  var system = System()
  _ = discover(edit system, number, orbit, Angles { inclination: number })
  burn(edit system, number, number, orbit, Angles { inclination: number })
  _ = look_up(system, number)
  _ = observe(system, number, number, number)
  _ = load(save(system))
}
