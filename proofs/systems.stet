// Why a system's totals are right, and why its sums are exact and fit in an Int.

part of orbits

proof fn totals_are_true(system: System, number: Int) {
  require 0 <= number < system.count()
  decreases system.level_of(number)

  claim totals_in(system.satellites, number).are_of(system.lineage(number))

  if number > 0 {
    totals_are_true(system, system.satellites[number - 1].body.parent)
  }
}

// The motion is no more than the orbits that have been climbed so far can add up to.
spec fn System.is_within_climb(
  self,
  motion: Motion,
  body: Int,
  target: Int,
  from: Int,
  observer: Int,
) -> Bool {
  require 0 <= body < @count(),
    0 <= target < @count(),
    0 <= from < @count(),
    0 <= observer < @count()

  (a, above_a) = (totals_in(@satellites, body), totals_in(@satellites, target))
  (b, above_b) = (totals_in(@satellites, from), totals_in(@satellites, observer))
  motion.is_within(
    a.levels - above_a.levels + b.levels - above_b.levels,
    a.size - above_a.size + b.size - above_b.size,
    a.speed - above_a.speed + b.speed - above_b.speed,
  )
}

// A Motion whose parts have no limits.
spec data ExactVector { x: Int = 0, y: Int = 0, z: Int = 0 }
spec data ExactMotion { position: ExactVector, velocity: ExactVector }

spec fn Vector3.exact(self) -> ExactVector { ExactVector { x: @x, y: @y, z: @z } }

spec fn ExactVector.plus(self, sign: Int, other: ExactVector) -> ExactVector {
  ExactVector { x: @x + sign * other.x, y: @y + sign * other.y, z: @z + sign * other.z }
}

spec fn Motion.exact(self) -> ExactMotion {
  ExactMotion { position: @position.exact(), velocity: @velocity.exact() }
}

spec fn ExactMotion.plus(self, other: ExactMotion) -> ExactMotion {
  ExactMotion {
    position: @position.plus(1, other.position),
    velocity: @velocity.plus(1, other.velocity),
  }
}

spec fn ExactMotion.minus(self, other: ExactMotion) -> ExactMotion {
  ExactMotion {
    position: @position.plus(-1, other.position),
    velocity: @velocity.plus(-1, other.velocity),
  }
}

// The sum of the turned orbits that lead from the star down to a body.
spec fn System.from_star(self, number: Int, time: Time) -> ExactMotion {
  require 0 <= number < @count()
  decreases @level_of(number)

  if number == 0 {
    return ExactMotion { position: ExactVector {}, velocity: ExactVector {} }
  }

  satellite = @satellites[number - 1]
  @from_star(satellite.body.parent, time).plus(satellite.motion_at(time).exact())
}

proof fn paths_are_kept(system: System, earlier: System, number: Int, time: Time) {
  require system.extends(earlier), 0 <= number < earlier.count()
  decreases earlier.level_of(number)
  claim system.from_star(number, time) == earlier.from_star(number, time)

  if number > 0 {
    paths_are_kept(system, earlier, earlier.satellites[number - 1].body.parent, time)
  }
}

proof fn parent_sees_one_orbit(system: System, number: Int, body: Body, time: Time) {
  spec state = system.state_at(number, time, from: body.parent)
  spec motion = body.orbit.turned_at(time, body.angles.orientation())

  require system.holds(number, body)

  claim state.position == motion.position and state.velocity == motion.velocity

  // A game proves this lemma again, and without this step it's at the prover's limit.
  prove system.from_star(number, time) == system.from_star(body.parent, time).plus(motion.exact())
}
