// The terms in which a system's claims and laws are written.

part of orbits

// The body with this number was last given this parent, orbit and angles.
pub spec fn System.holds(self, number: Int, body: Body) -> Bool {
  0 < number < @count() and identical(@satellites[number - 1].body, body)
}

// It has all the bodies of the earlier system, unchanged and with the same numbers.
pub spec fn System.extends(self, earlier: System) -> Bool {
  earlier.count() <= @count()
    and every index, satellite in earlier.satellites { identical(@satellites[index], satellite) }
}

// README.md's refusals in the order of its table.
spec fn System.first_refusal(self, parent: Int, orbit: Orbit) -> Refused? {
  if parent < 0 or parent >= @count() { return :parent }

  above = @lineage(parent)
  ticks = orbit.elements.velocity_ticks
  if above.size + 1 > 8 { return :depth }
  if @count() > 1 and @satellites[0].body.orbit.elements.velocity_ticks != ticks {
    return :velocity_ticks
  }

  if total_size(above + [orbit]) > 1 << 60 { return :size }
  if total_speed(above + [orbit]) > (1 << 60) * one { return :speed }
  none
}

// The orbits that lead from the star down to a body.
spec fn System.lineage(self, number: Int) -> [Orbit] {
  require 0 <= number < @count()
  decreases @level_of(number)

  if number == 0 { return [] }
  body = @satellites[number - 1].body
  @lineage(body.parent) + [body.orbit]
}

spec fn total_size(chain: [Orbit]) -> Int { chain.sum(orbit => orbit.elements.semi_major_axis) }
spec fn total_speed(chain: [Orbit]) -> Int { chain.sum(orbit => orbit.top_speed) }

spec fn have_same_velocity_ticks(satellites: [Satellite]) -> Bool {
  opaque

  every satellite in satellites {
    satellite.body.orbit.elements.velocity_ticks == satellites[0].body.orbit.elements.velocity_ticks
  }
}

spec fn Satellite.is_below(self, parent: Totals) -> Bool {
  @totals.levels == parent.levels + 1
    and @totals.size == parent.size + @body.orbit.elements.semi_major_axis
    and @totals.speed == parent.speed + @body.orbit.top_speed
}

// The true length is less than half a unit from this one. Doubling both keeps the numbers whole.
pub spec fn Vector3.has_nearest_length(self, length: Int) -> Bool {
  square = 4 * (@x * @x + @y * @y + @z * @z)
  (below, above) = (2 * length - 1, 2 * length + 1)
  length >= 0 and (length == 0 or below * below < square) and square < above * above
}

pub spec fn Vector3.is_sum_of(self, first: Vector3, second: Vector3) -> Bool {
  @x == first.x + second.x and @y == first.y + second.y and @z == first.z + second.z
}
