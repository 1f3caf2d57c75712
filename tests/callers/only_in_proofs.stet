// Claims that name each law and each call, in a game whose code needn't make any of those calls.
// slow/each_call.sh proves them beside each call in turn.
import orbits { Angles, Body, Elements, Orbit, System, degree, star }

pub proof fn lone_laws(orbit: Orbit, time: Int, other: Int) {
  require time + other == 2 * orbit.elements.periapsis_time
  claim orbit.state_at(time).position == orbit.position_at(time)
  claim orbit.state_at(time).velocity.y == orbit.state_at(other).velocity.y
  claim orbit.distance_at(orbit.elements.periapsis_time) <= orbit.distance_at(time)

  // This is cited to test the law, so don't prune it.
  orbits.calls_agree(orbit, time)
  orbits.way_back_mirrors_way_out(orbit, time, other, 0)
  orbits.periapsis_is_closest(orbit, time)
}

pub proof fn laps_are_alike(orbit: Orbit) {
  claim orbit.state_at(orbit.elements.period) == orbit.state_at(0)

  // This is cited to test the law, so don't prune it.
  orbits.periods_repeat(orbit, 0, orbit.elements.period, 1)
}

pub proof fn crossings_are_later(orbit: Orbit, distance: Int, now: Int) {
  claim if orbit.next_crossing(distance, now) returns some(crossing) { crossing.time > now }
}

pub proof fn orbits_keep_their_elements(elements: Elements) {
  claim if Orbit(elements) returns orbit { orbit.elements == elements }
}

pub proof fn views_cancel(system: System, body: Int, time: Int) {
  require 0 <= body < system.count()
  claim system.state_at(body, time, from: body).position
    .is_sum_of(system.state_at(body, time).position, system.state_at(star, time, body).position)

  // This is cited to test the law, so don't prune it.
  orbits.views_add_up(system, body, star, body, time)
}

pub proof fn questions_agree(system: System, body: Int, time: Int) {
  require 0 <= body < system.count()
  claim system.state_at(body, time).position == system.position_at(body, time)
  claim system.state_at(body, time).distance == system.distance_at(body, time)

  orbits.questions_agree(system, body, time, star)
}

pub proof fn planets_follow_their_orbits(system: System, body: Body, twin: Body, time: Int) {
  require system.holds(1, body), body.parent == star, body.angles == Angles {}
  require system.holds(2, twin), twin.parent == star, identical(twin.orbit, body.orbit)
  require twin.angles == Angles { inclination: 360 * degree }
  claim system.state_at(1, time).position.x == body.orbit.state_at(time).position.x
  claim system.state_at(1, time) == system.state_at(2, time)
  claim system.state_at(1, body.orbit.elements.period) == system.state_at(1, 0)

  orbits.no_angles_leave_orbit_flat(system, 1, body, time)
  orbits.whole_turns_change_nothing(system, 1, body, 2, twin, time)
  orbits.periods_repeat_from_parent(system, 1, body, 0, body.orbit.elements.period, 1)
}

pub proof fn histories_are_forgotten(system: System, other: System, body: Body, time: Int) {
  require system.holds(1, body), other.holds(1, body), body.parent == star
  claim system.state_at(1, time) == other.state_at(1, time)

  orbits.history_leaves_no_trace(system, 1, body, other, 1, body, time)
}

fn with_planet(system: System, orbit: Orbit) -> System {
  claim if succeeds { result.extends(system) }

  var later = system
  _ = later.add(star, orbit)
  later
}

pub proof fn a_planet_moves_nothing(system: System, later: System, orbit: Orbit, time: Int) {
  require system.count() > 1, with_planet(system, orbit) returns made and identical(made, later)
  claim later.state_at(1, time) == system.state_at(1, time)

  orbits.adding_changes_no_answer(later, system, 1, time, star)
}

fn after_burn(system: System, orbit: Orbit) -> System {
  claim if succeeds { result.differs_only_in(2, system) }

  var later = system
  later.change(2, star, orbit)
  later
}

pub proof fn a_burn_moves_no_planet(system: System, later: System, orbit: Orbit, time: Int) {
  require system.count() > 2, not system.goes_with(1, 2)
  require after_burn(system, orbit) returns made and identical(made, later)
  claim later.state_at(1, time) == system.state_at(1, time)

  orbits.changing_keeps_other_answers(later, system, 2, 1, time, star)
}

pub proof fn loads_are_alike(system: System, loaded: System, numbers: [Int], orbit: Orbit) {
  require system.count() > 1, system.save() returns _ and system.save() == numbers
  require System.load(numbers) returns made and identical(made, loaded)
  claim loaded.state_at(1, 0) == system.state_at(1, 0)

  orbits.loading_changes_no_answer(loaded, system, numbers, 1, 0, star)

  // This is cited to test the law, so don't prune it.
  orbits.loading_changes_no_refusal(loaded, system, numbers, 1, star, orbit)
}
