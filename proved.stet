// This file is only here for its proof. It has no "pub module" line, so users can't import it.
import ./orbits { Orbit }

// Two times that are a whole number of periods apart give exactly the same answers.
pub fn periods_repeat(orbit: Orbit, time: Int, later: Int, revolutions: Int) -> Bool {
  proved require later == time + revolutions * orbit.elements.period
  claim result

  prove later.floor_mod(orbit.elements.period) == time.floor_mod(orbit.elements.period)
  orbit.position_at(later) == orbit.position_at(time)
    and orbit.distance_at(later) == orbit.distance_at(time)
    and orbit.state_at(later) == orbit.state_at(time)
}
