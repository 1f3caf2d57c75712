// Why a change finds all that goes with a body, and leaves the rest where it was.

part of orbits

spec fn Totals.is_within_limits(self) -> Bool {
  0 <= @levels <= max_levels
    and 0 <= @size <= max_total_size
    and 0 <= @speed <= max_total_speed * one
}

// The body's totals have room for its own orbit, on top of the other's totals.
spec fn System.has_totals_below(self, body: Int, number: Int) -> Bool {
  require 0 < number < @count()

  if body <= 0 or body >= @count() { return false }
  (totals, above) = (@satellites[body - 1].totals, @satellites[number - 1].totals)
  orbit = @satellites[body - 1].body.orbit
  totals.levels > above.levels
    and totals.size >= above.size + orbit.elements.semi_major_axis
    and totals.speed >= above.speed + orbit.top_speed
}

// The list has the body's moons, and the moons of all that it has, and no others.
spec fn System.are_all_below(self, number: Int, bodies: [Int]) -> Bool {
  require 0 < number < @count()

  (every body in bodies { @has_totals_below(body, number) })
    and every index, satellite in @satellites {
      bodies.has(index + 1)
        == (satellite.body.parent == number or bodies.has(satellite.body.parent))
    }
}

spec fn Totals.is_shifted(self, earlier: Totals, before: Totals, after: Totals) -> Bool {
  @levels == earlier.levels - before.levels + after.levels
    and @size == earlier.size - before.size + after.size
    and @speed == earlier.speed - before.speed + after.speed
}

// The totals of these bodies have been shifted, and nothing else has changed.
spec fn are_shifted(
  satellites: [Satellite],
  earlier: [Satellite],
  bodies: [Int],
  before: Totals,
  after: Totals,
) -> Bool {
  satellites.size == earlier.size and every index, satellite in earlier {
    identical(satellites[index].body, satellite.body)
      and if bodies.has(index + 1) {
        satellites[index].totals.is_shifted(satellite.totals, before, after)
      } else {
        satellites[index].totals == satellite.totals
      }
  }
}

proof fn totals_stay_true(
  earlier: System,
  shifted: [Satellite],
  later: [Satellite],
  carried: [Int],
  number: Int,
  changed: Satellite,
) {
  spec parent = changed.body.parent

  require 0 < number < earlier.count(), earlier.are_all_below(number, carried)
  require 0 <= parent < earlier.count(), parent != number, not carried.has(parent)
  require changed.is_below(totals_in(earlier.satellites, parent))
  require are_shifted(
    shifted,
    earlier.satellites,
    carried,
    totals_in(earlier.satellites, number),
    changed.totals,
  )
  require later.size == shifted.size
  require every index, satellite in later {
    identical(satellite, if index + 1 == number { changed } else { shifted[index] })
  }

  claim every satellite in later {
    0 <= satellite.body.parent <= later.size
      and satellite.is_below(totals_in(later, satellite.body.parent))
  }
}
