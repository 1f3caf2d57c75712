// A system's private bookkeeping: what it keeps for each body, and how it walks between bodies.

part of orbits

// A body other than the star, with what was worked out when it was added or changed.
type Satellite { body: Body, orientation: Orientation, totals: Totals }
  claim @orientation == @body.angles.orientation()
  claim 1 <= @totals.levels <= max_levels
  claim @body.orbit.elements.semi_major_axis <= @totals.size <= max_total_size
  claim @body.orbit.top_speed <= @totals.speed <= max_total_speed * one

// As seen from its parent.
fn Satellite.motion_at(self, time: Int) -> Motion { @body.orbit.turned_at(time, @orientation) }

fn Angles.orientation(self) -> Orientation {
  Orientation(@inclination, @ascending_node, @periapsis_argument)
}

fn System.has(self, number: Int) -> Bool { 0 <= number < @count() }

fn System.level_of(self, number: Int) -> Int {
  proved require @has(number)

  totals_in(@satellites, number).levels
}

// The entry for a body in this place, if it fits there.
fn System.satellite_for(self, parent: Int, orbit: Orbit, angles: Angles) -> Satellite
    fails Refused {
  claim match @first_refusal(parent, orbit) {
    some(first) => fails reason and reason == first
    none => succeeds
  }

  claim if succeeds {
    @has(parent)
      and identical(result.body, Body { parent, orbit, angles })
      and result.is_below(totals_in(@satellites, parent))
  }

  if not @has(parent) { fail :parent }

  proof totals_are_true(self, parent)
  totals = totals_in(@satellites, parent).plus(orbit)

  // Of the limits, only depth is named ahead of the velocity ticks.
  if not totals.is_too_deep() and not @shares_velocity_ticks(orbit) { fail :velocity_ticks }
  check_limits([totals])

  Satellite { body: Body { parent, orbit, angles }, orientation: angles.orientation(), totals }
}

fn System.shares_velocity_ticks(self, orbit: Orbit) -> Bool {
  first = @satellites.first() else return true
  orbit.elements.velocity_ticks == first.body.orbit.elements.velocity_ticks
}

// Climbs from both bodies until they meet, since the orbits above that would cancel. The deeper one
// is never an ancestor of the other, so it climbs first.
fn System.motion_at(self, body: Int, time: Int, from: Int) -> Motion fails NoSuchBody {
  claim succeeds == (@has(body) and @has(from))
  claim if succeeds {
    result.exact() == @from_star(body, time).minus(@from_star(from, time))
  }

  claim if succeeds {
    result.position.is_within_size(2 * max_levels, 2 * max_total_size)
  }

  if not @has(body) { fail NoSuchBody { number: body } }
  if not @has(from) { fail NoSuchBody { number: from } }
  if body == from { return at_rest }

  var motion = at_rest, target = body, observer = from
  for solved in 0..2 * max_levels {
    invariant @has(target) and @has(observer) and target != observer
    invariant motion.exact().plus(@from_star(target, time).minus(@from_star(observer, time)))
      == @from_star(body, time).minus(@from_star(from, time))
    invariant @is_within_climb(motion, body, target, from, observer)

    // Each pass climbs a level, so the two have met by the time that the passes run out. The 16 is
    // README.md's limit on the orbits solved. It's written out, so that the claim doesn't take its
    // limit from the code.
    invariant @level_of(target) + @level_of(observer) <= 16 - solved

    // A game's proof that a question never panics needs this step.
    prove motion.is_within(2 * max_levels, 2 * max_total_size, 2 * max_total_speed * one)

    if @level_of(target) >= @level_of(observer) {
      motion = motion.plus(@satellites[target - 1].motion_at(time))
      target = @satellites[target - 1].body.parent
    } else {
      motion = motion.minus(@satellites[observer - 1].motion_at(time))
      observer = @satellites[observer - 1].body.parent
    }

    if target == observer { break }
  }

  motion
}

// A body's moons, and their moons, and so on.
fn System.carried_by(self, number: Int) -> List<Int> {
  require 0 < number < @count()
  claim @are_all_below(number, result)
  claim terminates

  var found = List<Int>(), generation = @moons.of([number])
  for depth in 0..max_levels {
    invariant every body in found { @has_totals_below(body, number) }
    invariant every body in generation {
      @has_totals_below(body, number) and @level_of(body) == @level_of(number) + 1 + depth
    }

    invariant every index, satellite in @satellites {
      (found.has(index + 1) or generation.has(index + 1))
        == (satellite.body.parent == number or found.has(satellite.body.parent))
    }

    if generation.is_empty() { break }
    found.extend(generation)
    generation = @moons.of(generation)
  }

  found
}
