// Rules that compare several calls. A program's own proofs can use them too.

part of orbits

// Two times that are a whole number of periods apart give exactly the same answers.
pub proof fn periods_repeat(orbit: Orbit, time: Time, later: Time, revolutions: Int) {
  spec period = orbit.elements.period

  require later == time + revolutions * period

  claim orbit.position_at(later) == orbit.position_at(time)
  claim orbit.distance_at(later) == orbit.distance_at(time)
  claim orbit.state_at(later) == orbit.state_at(time)

  // This is why, and it keeps a game's proof short.
  claim orbit.phase_at(later) == orbit.phase_at(time)

  prove later.floor_mod(period) == time.floor_mod(period)

  // The three answers follow from this, which a game's proof is slow to find for itself.
  prove orbit.phase_at(later) == orbit.phase_at(time)
}

// Seen from its parent, a body has exactly the same state after any whole number of its periods.
pub proof fn periods_repeat_from_parent(
  system: System,
  number: Int,
  body: Body,
  time: Time,
  later: Time,
  revolutions: Int,
) {
  spec period = body.orbit.elements.period

  require system.holds(number, body), later == time + revolutions * period

  claim system.state_at(number, later, body.parent) == system.state_at(number, time, body.parent)

  prove later.floor_mod(period) == time.floor_mod(period)
  prove body.orbit.phase_at(later) == body.orbit.phase_at(time)
  parent_sees_one_orbit(system, number, body, time)
  parent_sees_one_orbit(system, number, body, later)
}

// The way back is the exact mirror image of the way out. These two times are equally far from a
// periapsis, or from the farthest point, on either side of it.
pub proof fn way_back_mirrors_way_out(orbit: Orbit, time: Time, other: Time, revolutions: Int) {
  spec out = orbit.state_at(time)
  spec back = orbit.state_at(other)
  spec period = orbit.elements.period
  spec phase = orbit.phase_at(time)
  spec other_phase = orbit.phase_at(other)

  require time + other == 2 * orbit.elements.periapsis_time + revolutions * orbit.elements.period

  claim back.position.x == out.position.x and back.position.y == -out.position.y
  claim back.velocity.x == -out.velocity.x and back.velocity.y == out.velocity.y
  claim back.distance == out.distance

  // This is why. A game's proof needs it if it doesn't know that both calls return.
  claim (phase == 0 and other_phase == 0) or phase + other_phase == period

  turns = revolutions
    + 2 * orbit.elements.periapsis_time.floor_div(period)
    - (time - orbit.first_periapsis).floor_div(period)
    - (other - orbit.first_periapsis).floor_div(period)
  prove phase + other_phase == turns * period
  scaling_keeps_order(turns, 0, period)
  scaling_keeps_order(turns, 1, period)
}

// What's proved of a state therefore holds for the separate calls too.
pub proof fn calls_agree(orbit: Orbit, time: Time) {
  claim orbit.state_at(time).position == orbit.position_at(time)
  claim orbit.state_at(time).distance == orbit.distance_at(time)
}

// The closest point falls on a tick, so no close pass is missed.
pub proof fn periapsis_is_closest(orbit: Orbit, time: Time) {
  claim 0 <= orbit.distance_at(orbit.elements.periapsis_time) <= orbit.distance_at(time)

  distance_is_between_ends(orbit, time)
}

// A seen from B, plus B seen from C, is exactly A seen from C.
pub proof fn views_add_up(system: System, a: Int, b: Int, c: Int, time: Time) {
  spec first = system.state_at(a, time, from: b)
  spec second = system.state_at(b, time, from: c)
  spec whole = system.state_at(a, time, from: c)

  require 0 <= a < system.count(), 0 <= b < system.count(), 0 <= c < system.count()

  claim whole.position.is_sum_of(first.position, second.position)
  claim whole.velocity.is_sum_of(first.velocity, second.velocity)
}

// What's proved of a system's states therefore holds for the other two questions.
pub proof fn questions_agree(system: System, body: Int, time: Time, from: Int) {
  require 0 <= body < system.count(), 0 <= from < system.count()

  claim system.state_at(body, time, from).position == system.position_at(body, time, from)
  claim system.state_at(body, time, from).distance == system.distance_at(body, time, from)
}

// System.add claims that a system extends what it was, whether the body is accepted or not.
pub proof fn adding_changes_no_answer(
  system: System,
  earlier: System,
  body: Int,
  time: Time,
  from: Int,
) {
  require system.extends(earlier), 0 <= body < earlier.count(), 0 <= from < earlier.count()

  claim system.state_at(body, time, from) == earlier.state_at(body, time, from)

  paths_are_kept(system, earlier, body, time)
  paths_are_kept(system, earlier, from, time)
}

// System.change claims that a system differs from what it was only in the changed body. That alters
// no answer between two bodies that both stay behind, or that both go with it.
pub proof fn changing_keeps_other_answers(
  system: System,
  earlier: System,
  number: Int,
  body: Int,
  time: Time,
  from: Int,
) {
  require system.differs_only_in(number, earlier)
  require 0 <= body < earlier.count(), 0 <= from < earlier.count()
  require earlier.goes_with(body, number) == earlier.goes_with(from, number)

  claim system.state_at(body, time, from) == earlier.state_at(body, time, from)

  paths_shift_together(system, earlier, number, body, time)
  paths_shift_together(system, earlier, number, from, time)
}

// Seen from its parent, a body's state depends only on its orbit and angles. Both System.add and
// System.change claim `holds`, so a changed body looks exactly like one that was added, in any
// system.
pub proof fn history_leaves_no_trace(
  system: System,
  number: Int,
  body: Body,
  other_system: System,
  other: Int,
  twin: Body,
  time: Time,
) {
  require system.holds(number, body), other_system.holds(other, twin)
  require identical(body.orbit, twin.orbit), body.angles == twin.angles

  claim system.state_at(number, time, body.parent)
    == other_system.state_at(other, time, twin.parent)

  // Each is just its one turned orbit.
  parent_sees_one_orbit(system, number, body, time)
  parent_sees_one_orbit(other_system, other, twin, time)
}

// Seen from its parent, a body with no angles has exactly its flat orbit's position and velocity.
pub proof fn no_angles_leave_orbit_flat(system: System, number: Int, body: Body, time: Time) {
  spec state = system.state_at(number, time, from: body.parent)
  spec flat = body.orbit.state_at(time)

  require system.holds(number, body), body.angles == Angles {}

  claim state.position == Vector3 { x: flat.position.x, y: flat.position.y, z: 0 }
  claim state.velocity == Vector3 { x: flat.velocity.x, y: flat.velocity.y, z: 0 }

  parent_sees_one_orbit(system, number, body, time)
  place = body.orbit.place(body.orbit.phase_at(time))
  no_angles_keep_position(body.orbit, place)
  no_angles_keep_velocity(body.orbit, place)
}

// Two bodies on the same orbit, with angles that are whole turns apart, look exactly the same from
// their parents.
pub proof fn whole_turns_change_nothing(
  system: System,
  number: Int,
  body: Body,
  other: Int,
  twin: Body,
  time: Time,
) {
  spec turn = 360_000_000_000

  require system.holds(number, body), system.holds(other, twin), identical(body.orbit, twin.orbit)
  require (body.angles.inclination - twin.angles.inclination) % turn == 0
  require (body.angles.ascending_node - twin.angles.ascending_node) % turn == 0
  require (body.angles.periapsis_argument - twin.angles.periapsis_argument) % turn == 0

  claim system.state_at(number, time, body.parent) == system.state_at(other, time, twin.parent)

  prove body.angles.orientation() == twin.angles.orientation()
  parent_sees_one_orbit(system, number, body, time)
  parent_sees_one_orbit(system, other, twin, time)
}

// System.save and System.load both claim `is_saved_as`. So a loaded system has just the bodies of
// the one that was saved, and gives the same answers.
pub proof fn loading_changes_no_answer(
  loaded: System,
  system: System,
  numbers: [Int],
  body: Int,
  time: Time,
  from: Int,
) {
  require system.is_saved_as(numbers), loaded.is_saved_as(numbers)
  require 0 <= body < system.count(), 0 <= from < system.count()

  claim loaded.count() == system.count() and loaded.extends(system)
  claim loaded.state_at(body, time, from) == system.state_at(body, time, from)

  saves_fix_every_body(loaded, system, numbers)

  // The loaded system extends the saved one, by no bodies.
  adding_changes_no_answer(loaded, system, body, time, from)
}

// It also has the same reason, or none, to refuse any addition or change.
pub proof fn loading_changes_no_refusal(
  loaded: System,
  system: System,
  numbers: [Int],
  number: Int,
  parent: Int,
  orbit: Orbit,
) {
  require system.is_saved_as(numbers), loaded.is_saved_as(numbers)

  claim loaded.first_refusal(parent, orbit) == system.first_refusal(parent, orbit)
  claim loaded.first_change_refusal(number, parent, orbit)
    == system.first_change_refusal(number, parent, orbit)

  saves_fix_every_body(loaded, system, numbers)
  prove identical(loaded.satellites, system.satellites)
}
