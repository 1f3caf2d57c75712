// Why a system's totals are right, and why its sums fit in an Int.

part of orbits

spec fn Satellite.is_below(self, parent: Totals) -> Bool {
  @totals.levels == parent.levels + 1
    and @totals.size == parent.size + @body.orbit.elements.semi_major_axis
    and @totals.speed == parent.speed + @body.orbit.top_speed
}

proof fn totals_are_true(system: System, number: Int) {
  spec totals = totals_in(system.satellites, number)
  spec chain = system.lineage(number)

  require 0 <= number < system.count()
  decreases number

  claim totals.levels == chain.size
  claim totals.size == total_size(chain) and totals.speed == total_speed(chain)

  if number > 0 {
    totals_are_true(system, system.satellites[number - 1].body.parent)
  }
}

// The motion is no more than the orbits that have been climbed so far can add up to.
spec fn System.is_within_climb(
  self,
  motion: Motion,
  body: Int,
  target: Int,
  from: Int,
  observer: Int,
) -> Bool {
  require 0 <= body < @count(),
    0 <= target < @count(),
    0 <= from < @count(),
    0 <= observer < @count()

  (a, above_a) = (totals_in(@satellites, body), totals_in(@satellites, target))
  (b, above_b) = (totals_in(@satellites, from), totals_in(@satellites, observer))
  motion.is_within(
    a.levels - above_a.levels + b.levels - above_b.levels,
    a.size - above_a.size + b.size - above_b.size,
    a.speed - above_a.speed + b.speed - above_b.speed,
  )
}
