// A game whose own claims rest on the package's. Every law in laws.stet belongs here.
// Scripts copy out one function at a time, with the line of imports, so none may call another.
import orbits { Angles, Body, Crossing, Orbit, State, State3, System, Vector3, degree, star }

pub fn range(orbit: Orbit, time: Int) -> Int {
  claim result >= 0

  // This is cited to test the law, so don't prune it.
  proof orbits.periapsis_is_closest(orbit, time)
  orbit.distance_at(time)
}

pub fn skip_laps(orbit: Orbit, time: Int, later: Int, laps: Int) -> State {
  proved require later == time + laps * orbit.elements.period
  claim result == orbit.state_at(time)

  proof orbits.periods_repeat(orbit, time, later, laps)
  orbit.state_at(later)
}

pub fn reflect(orbit: Orbit, time: Int, other: Int) -> State {
  proved require time + other == 2 * orbit.elements.periapsis_time
  claim result.position.y == -orbit.state_at(time).position.y

  proof orbits.way_back_mirrors_way_out(orbit, time, other, 0)
  orbit.state_at(other)
}

pub fn range_by_state(orbit: Orbit, time: Int) -> Int {
  claim result == orbit.distance_at(time)

  // This is cited to test the law, so don't prune it.
  proof orbits.calls_agree(orbit, time)
  orbit.state_at(time).distance
}

// A lemma can use a law too.
pub proof fn never_hits_the_star(orbit: Orbit, radius: Int, time: Int) {
  require orbit.distance_at(orbit.elements.periapsis_time) > radius
  claim orbit.distance_at(time) > radius

  orbits.periapsis_is_closest(orbit, time)
}

// Jumping to the alarm never takes a body past an approach.
pub fn next_approach(orbit: Orbit, distance: Int, now: Int) -> Crossing? {
  require orbit.distance_at(now) > distance
  claim if succeeds and result is some(alarm) {
    every time in now..alarm.time { orbit.distance_at(time) > distance }
  }

  claim if succeeds and result is none {
    every time: Int { orbit.distance_at(time) > distance }
  }

  claim if fails {
    every time in now..=Int.max_value() { orbit.distance_at(time) > distance }
  }

  orbit.next_crossing(distance, after: now)
}

pub fn aim(system: System, ship: Int, target: Int, time: Int) -> Vector3 {
  require 0 <= ship < system.count(), 0 <= target < system.count()
  claim succeeds
    and system.position_at(target, time).is_sum_of(result, system.position_at(ship, time))

  // This is cited to test the law, so don't prune it.
  proof orbits.views_add_up(system, target, ship, star, time)

  // This is cited to test the law, so don't prune it.
  proof orbits.questions_agree(system, target, time, star)
  system.state_at(target, time, from: ship).position
}

// A law covers the calls that return, so these two make each call that they compare.
pub fn launch_leaves_base(edit system: System, base: Int, orbit: Orbit, time: Int) -> Bool {
  claim if succeeds { result }

  spec earlier = system
  before = system.state_at(base, time)
  _ = system.add(base, orbit)
  proof orbits.adding_changes_no_answer(system, earlier, base, time, star)
  system.state_at(base, time) == before
}

pub fn laps_in_the_plane(edit system: System, parent: Int, orbit: Orbit) -> Bool {
  claim if succeeds { result }

  number = system.add(parent, orbit)
  start = system.state_at(number, 0, from: parent)
  spec body = Body { parent, orbit, angles: Angles {} }
  proof orbits.no_angles_leave_orbit_flat(system, number, body, 0)
  proof orbits.periods_repeat_from_parent(system, number, body, 0, orbit.elements.period, 1)
  start.position.x == orbit.state_at(0).position.x
    and system.state_at(number, orbit.elements.period, from: parent) == start
}

pub fn burn_leaves_base(
  edit system: System,
  ship: Int,
  base: Int,
  orbit: Orbit,
  time: Int,
) -> Bool {
  proved require 0 <= base < system.count(), not system.goes_with(base, ship)
  claim if succeeds { result }

  spec earlier = system
  before = system.state_at(base, time)
  system.change(ship, base, orbit)
  proof orbits.changing_keeps_other_answers(system, earlier, ship, base, time, star)
  system.state_at(base, time) == before
}

pub fn burn_matches_plan(
  edit system: System,
  ship: Int,
  base: Int,
  orbit: Orbit,
  time: Int,
) -> Bool {
  claim if succeeds { result }

  var plan = System()
  planned = plan.add(star, orbit)
  system.change(ship, base, orbit)
  spec body = Body { parent: base, orbit, angles: Angles {} }
  proof orbits.history_leaves_no_trace(
    system,
    ship,
    body,
    plan,
    planned,
    Body { ..body, parent: star },
    time,
  )
  system.state_at(ship, time, from: base) == plan.state_at(planned, time)
}

pub proof fn twins_meet(system: System, first: Body, second: Body, time: Int) {
  require system.holds(1, first), system.holds(2, second), identical(first.orbit, second.orbit)
  require first.parent == star, first.angles == Angles {}
  require second.parent == star, second.angles == Angles { inclination: 360 * degree }
  claim system.state_at(1, time) == system.state_at(2, time)

  orbits.whole_turns_change_nothing(system, 1, first, 2, second, time)
}

pub fn saves_are_never_lost(system: System, orbit: Orbit, time: Int) -> Bool {
  claim succeeds and result

  numbers = system.save()
  var loaded = System.load(numbers)
  last = system.count() - 1
  proof orbits.loading_changes_no_answer(loaded, system, numbers, last, time, star)

  // This is cited to test the law, so don't prune it.
  proof orbits.loading_changes_no_refusal(loaded, system, numbers, last, last, orbit)
  is_same = loaded.state_at(last, time) == system.state_at(last, time)

  var played = system
  _ = played.add(last, orbit) catch _ { return is_same }
  _ = loaded.add(last, orbit)
  is_same
}

fn main() {}
