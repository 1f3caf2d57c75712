// Rules that compare several calls. A program's own proofs can use them too.

part of orbits

// Any time that a call can be given. A lemma's Ints have no limits, so without this type a caller's
// proof wouldn't know that a lemma can pass its time on to the package's code.
type Time = Int where Int.min_value() <= it <= Int.max_value()

// The way back is the exact mirror image of the way out. These two times are equally far from a
// periapsis, or from the farthest point, on either side of it.
pub proof fn way_back_mirrors_way_out(orbit: Orbit, time: Time, other: Time, revolutions: Int) {
  spec out = orbit.state_at(time)
  spec back = orbit.state_at(other)

  require time + other == 2 * orbit.elements.periapsis_time + revolutions * orbit.elements.period

  claim back.position.x == out.position.x and back.position.y == -out.position.y
  claim back.velocity.x == -out.velocity.x and back.velocity.y == out.velocity.y
  claim back.distance == out.distance

  period = orbit.elements.period
  (phase, other_phase) = (orbit.phase_at(time), orbit.phase_at(other))
  turns = revolutions
    + 2 * orbit.elements.periapsis_time.floor_div(period)
    - (time - orbit.first_periapsis).floor_div(period)
    - (other - orbit.first_periapsis).floor_div(period)
  prove phase + other_phase == turns * period
  scaling_keeps_order(turns, 0, period)
  scaling_keeps_order(turns, 1, period)
  prove (phase == 0 and other_phase == 0) or phase + other_phase == period
}

// What's proved of a state therefore holds for the separate calls too.
pub proof fn calls_agree(orbit: Orbit, time: Time) {
  claim orbit.state_at(time).position == orbit.position_at(time)
  claim orbit.state_at(time).distance == orbit.distance_at(time)
}

// The closest point falls on a tick, so no close pass is missed.
pub proof fn periapsis_is_closest(orbit: Orbit, time: Time) {
  claim 0 <= orbit.distance_at(orbit.elements.periapsis_time) <= orbit.distance_at(time)

  distance_is_between_ends(orbit, time)
}
