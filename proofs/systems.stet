// Why a system's totals are right.

part of orbits

spec fn Satellite.is_below(self, parent: Totals) -> Bool {
  @totals.levels == parent.levels + 1
    and @totals.size == parent.size + @body.orbit.elements.semi_major_axis
    and @totals.speed == parent.speed + @body.orbit.top_speed
}

proof fn totals_are_true(system: System, number: Int) {
  spec totals = totals_in(system.satellites, number)
  spec chain = system.lineage(number)

  require 0 <= number < system.count()
  decreases number

  claim totals.levels == chain.size
  claim totals.size == total_size(chain) and totals.speed == total_speed(chain)

  if number > 0 {
    totals_are_true(system, system.satellites[number - 1].body.parent)
  }
}
