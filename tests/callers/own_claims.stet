// A game whose own claims rest on the package's. Every law in laws.stet belongs here.
import orbits { Crossing, Orbit, State }

pub fn range(orbit: Orbit, time: Int) -> Int {
  claim result >= 0

  proof orbits.periapsis_is_closest(orbit, time)
  orbit.distance_at(time)
}

pub fn reflect(orbit: Orbit, time: Int, other: Int) -> State {
  proved require time + other == 2 * orbit.elements.periapsis_time
  claim result.position.y == -orbit.state_at(time).position.y

  proof orbits.way_back_mirrors_way_out(orbit, time, other, 0)
  orbit.state_at(other)
}

pub fn range_by_state(orbit: Orbit, time: Int) -> Int {
  claim result == orbit.distance_at(time)

  proof orbits.calls_agree(orbit, time)
  orbit.state_at(time).distance
}

// A lemma can use a law too.
pub proof fn never_hits_the_star(orbit: Orbit, radius: Int, time: Int) {
  require orbit.distance_at(orbit.elements.periapsis_time) > radius
  claim orbit.distance_at(time) > radius

  orbits.periapsis_is_closest(orbit, time)
}

// Jumping to the alarm never takes a body past an approach.
pub fn next_approach(orbit: Orbit, distance: Int, now: Int) -> Crossing? {
  require orbit.distance_at(now) > distance
  claim if succeeds and result is some(alarm) {
    every time in now..alarm.time { orbit.distance_at(time) > distance }
  }

  claim if succeeds and result is none {
    every time: Int { orbit.distance_at(time) > distance }
  }

  claim if fails {
    every time in now..=Int.max_value() { orbit.distance_at(time) > distance }
  }

  orbit.next_crossing(distance, after: now)
}

fn main() {}
