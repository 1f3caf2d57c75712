// Why a change finds all that goes with a body, and leaves the rest where it was.

part of orbits

// The body's totals have room for its own orbit, on top of the other's totals.
spec fn System.has_totals_below(self, body: Int, number: Int) -> Bool {
  require 0 < number < @count()

  if body <= 0 or body >= @count() { return false }
  (totals, above) = (@satellites[body - 1].totals, @satellites[number - 1].totals)
  orbit = @satellites[body - 1].body.orbit
  totals.levels > above.levels
    and totals.size >= above.size + orbit.elements.semi_major_axis
    and totals.speed >= above.speed + orbit.top_speed
}

// The list has the body's moons, and the moons of all that it has, and no others.
spec fn System.are_all_below(self, number: Int, bodies: [Int]) -> Bool {
  require 0 < number < @count()

  (every body in bodies { @has_totals_below(body, number) })
    and every index, satellite in @satellites {
      bodies.has(index + 1)
        == (satellite.body.parent == number or bodies.has(satellite.body.parent))
    }
}

// The totals of these bodies have been shifted, and nothing else has changed.
spec fn are_shifted(
  satellites: [Satellite],
  earlier: [Satellite],
  bodies: [Int],
  before: Totals,
  after: Totals,
) -> Bool {
  satellites.size == earlier.size and every index, satellite in earlier {
    identical(satellites[index].body, satellite.body)
      and if bodies.has(index + 1) {
        satellites[index].totals.is_shifted(satellite.totals, before, after)
      } else {
        satellites[index].totals == satellite.totals
      }
  }
}

proof fn totals_stay_true(
  earlier: System,
  shifted: [Satellite],
  later: [Satellite],
  carried: [Int],
  number: Int,
  changed: Satellite,
) {
  spec parent = changed.body.parent

  require 0 < number < earlier.count(), earlier.are_all_below(number, carried)
  require 0 <= parent < earlier.count(), parent != number, not carried.has(parent)
  require changed.is_below(totals_in(earlier.satellites, parent))
  require are_shifted(
    shifted,
    earlier.satellites,
    carried,
    totals_in(earlier.satellites, number),
    changed.totals,
  )
  require later.size == shifted.size
  require every index, satellite in later {
    identical(satellite, if index + 1 == number { changed } else { shifted[index] })
  }

  claim every satellite in later {
    0 <= satellite.body.parent <= later.size
      and satellite.is_below(totals_in(later, satellite.body.parent))
  }
}

proof fn carried_go_with(system: System, number: Int, carried: [Int]) {
  require 0 < number < system.count(), system.are_all_below(number, carried)

  claim every body in 0..system.count() {
    system.goes_with(body, number) == (body == number or carried.has(body))
  } by {
    carried_body_goes_with(system, number, carried, body)
  }
}

proof fn carried_body_goes_with(system: System, number: Int, carried: [Int], body: Int) {
  require 0 < number < system.count(), system.are_all_below(number, carried)
  require 0 <= body < system.count()
  decreases system.level_of(body)

  claim system.goes_with(body, number) == (body == number or carried.has(body))

  if body > 0 {
    carried_body_goes_with(system, number, carried, system.satellites[body - 1].body.parent)
  }
}

proof fn lineage_is_shifted(system: System, body: Int, number: Int, top: [Orbit]) {
  spec chain = system.lineage_after(body, number, top)
  spec totals = totals_in(system.satellites, body)
  spec before = totals_in(system.satellites, number)

  require 0 < number < system.count(), 0 <= body < system.count(), system.goes_with(body, number)
  decreases system.level_of(body)

  claim chain.size == totals.levels - before.levels + top.size
  claim total_size(chain) == totals.size - before.size + total_size(top)
  claim total_speed(chain) == totals.speed - before.speed + total_speed(top)

  if body != number {
    lineage_is_shifted(system, system.satellites[body - 1].body.parent, number, top)
  }
}

proof fn shifted_totals_are_true(
  system: System,
  number: Int,
  carried: [Int],
  shifted: [Totals],
  changed: Satellite,
) {
  spec top = system.lineage(changed.body.parent) + [changed.body.orbit]
  spec before = totals_in(system.satellites, number)

  require 0 < number < system.count(), 0 <= changed.body.parent < system.count()
  require changed.is_below(totals_in(system.satellites, changed.body.parent))
  require shifted.size == carried.size
  require system.are_all_below(number, carried)
  require every index, body in carried {
    shifted[index].is_shifted(totals_in(system.satellites, body), before, changed.totals)
  }

  claim system.would_carry_past(:depth, number, top) == shifted.any(totals => totals.is_too_deep())
  claim system.would_carry_past(:size, number, top) == shifted.any(totals => totals.is_too_large())
  claim system.would_carry_past(:speed, number, top) == shifted.any(totals => totals.is_too_fast())

  totals_are_true(system, changed.body.parent)
  carried_go_with(system, number, carried)
  prove every index, body in carried {
    body != number
      and system.goes_with(body, number)
      and shifted[index].are_of(system.lineage_after(body, number, top))
  } by {
    lineage_is_shifted(system, body, number, top)
  }
}

// Whatever goes with the changed body is moved by just as much as it is, and the rest not at all.
proof fn paths_shift_together(system: System, earlier: System, number: Int, body: Int, time: Time) {
  require system.differs_only_in(number, earlier), 0 <= body < earlier.count()
  decreases earlier.level_of(body)

  claim if earlier.goes_with(body, number) {
    0 <= number < earlier.count()
      and system.from_star(body, time).minus(system.from_star(number, time))
        == earlier.from_star(body, time).minus(earlier.from_star(number, time))
  } else {
    system.from_star(body, time) == earlier.from_star(body, time)
  }

  if body > 0 and body != number {
    paths_shift_together(system, earlier, number, earlier.satellites[body - 1].body.parent, time)
  }
}
