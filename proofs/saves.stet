// Why loading refuses no save, and makes just the system that was saved.

part of orbits

proof fn elements_make_the_orbit(orbit: Orbit) {
  claim Orbit(orbit.elements) returns again and identical(again, orbit)
}

proof fn elements_fix_the_orbit(orbit: Orbit, twin: Orbit) {
  require orbit.elements == twin.elements
  claim identical(orbit, twin)
}

// Each body that's there has its saved orbit and angles. Those before `next` have their saved
// parents, and the rest go round the star.
spec fn System.is_loaded_before(self, next: Int, numbers: [Int]) -> Bool {
  save_size(@count()) <= numbers.size and every index, satellite in @satellites {
    satellite.body.has_saved_orbit(numbers, index + 1)
      and satellite.body.parent
        == if index + 1 < next { saved_field(numbers, index + 1, :parent) } else { star }
  }
}

// It has the original's orbits, but some of its bodies may go round the star in place of a parent.
spec fn System.is_loosened(self, original: System) -> Bool {
  @count() <= original.count() and every index, satellite in @satellites {
    identical(satellite.body.orbit, original.satellites[index].body.orbit)
      and (satellite.body.parent == star
        or satellite.body.parent == original.satellites[index].body.parent)
  }
}

proof fn loading_loosens(system: System, original: System, numbers: [Int], next: Int) {
  require system.is_loaded_before(next, numbers), original.is_saved_as(numbers)
  claim system.is_loosened(original)

  prove every index, satellite in system.satellites {
    identical(satellite.body.orbit, original.satellites[index].body.orbit)
  } by {
    elements_fix_the_orbit(satellite.body.orbit, original.satellites[index].body.orbit)
  }
}

proof fn loosened_lineage_fits(system: System, original: System, body: Int) {
  require system.is_loosened(original), 0 <= body < system.count()
  decreases system.level_of(body)

  claim totals_in(original.satellites, body).covers(system.lineage(body))

  if body > 0 {
    loosened_lineage_fits(system, original, system.satellites[body - 1].body.parent)
  }
}

proof fn loosened_ancestors_are_higher(system: System, original: System, body: Int, number: Int) {
  require system.is_loosened(original), 0 <= body < system.count(), 0 < number < system.count()
  require system.goes_with(body, number)
  decreases system.level_of(body)

  claim original.level_of(number) <= original.level_of(body)

  if body != number {
    parent = system.satellites[body - 1].body.parent
    loosened_ancestors_are_higher(system, original, parent, number)
  }
}

proof fn loosened_moons_fit(
  system: System,
  original: System,
  body: Int,
  number: Int,
  top: [Orbit],
) {
  require system.is_loosened(original), 0 <= body < system.count(), 0 < number < system.count()
  require totals_in(original.satellites, number).covers(top)
  decreases system.level_of(body)

  claim totals_in(original.satellites, body).covers(system.lineage_after(body, number, top))

  if body > 0 and body != number {
    loosened_moons_fit(system, original, system.satellites[body - 1].body.parent, number, top)
  }
}

proof fn original_parent_is_accepted(system: System, original: System, number: Int) {
  spec body = original.satellites[number - 1].body

  require system.is_loosened(original), system.count() == original.count()
  require 0 < number < system.count()

  claim system.first_change_refusal(number, body.parent, body.orbit) is none

  if system.goes_with(body.parent, number) {
    loosened_ancestors_are_higher(system, original, body.parent, number)
  }

  loosened_lineage_fits(system, original, body.parent)
  top = system.lineage(body.parent) + [body.orbit]
  prove totals_in(original.satellites, number).covers(top)
  prove system.first_refusal(body.parent, body.orbit) is none
  prove every moon in 1..system.count() {
    totals_in(original.satellites, moon).covers(system.lineage_after(moon, number, top))
  } by {
    loosened_moons_fit(system, original, moon, number, top)
  }

  prove not system.would_carry_past(:depth, number, top)
  prove not system.would_carry_past(:size, number, top)
  prove not system.would_carry_past(:speed, number, top)
}

proof fn saved_bodies_can_be_added(system: System, numbers: [Int], elements: Elements) {
  spec number = system.count()

  require system.is_loaded_before(1, numbers), has_fields_of(numbers, number)
  require elements.are_saved_at(numbers, number)

  claim every original: System {
    if original.is_saved_as(numbers) {
      Orbit(elements) returns orbit and system.first_refusal(star, orbit) is none
    }
  } by {
    if original.is_saved_as(numbers) {
      prove elements == original.satellites[number - 1].body.orbit.elements
      elements_make_the_orbit(original.satellites[number - 1].body.orbit)
    }
  }
}

proof fn saved_bodies_can_be_moved(system: System, numbers: [Int], number: Int) {
  require system.is_loaded_before(number, numbers), 0 < number < system.count()
  require numbers.size == save_size(system.count())

  claim every original: System {
    if original.is_saved_as(numbers) {
      system.first_change_refusal(
        number,
        saved_field(numbers, number, :parent),
        system.satellites[number - 1].body.orbit,
      ) is none
    }
  } by {
    if original.is_saved_as(numbers) {
      loading_loosens(system, original, numbers, number)
      original_parent_is_accepted(system, original, number)
    }
  }
}

proof fn saves_fix_every_body(loaded: System, system: System, numbers: [Int]) {
  require system.is_saved_as(numbers), loaded.is_saved_as(numbers)
  claim loaded.count() == system.count() and loaded.extends(system)

  prove every index, satellite in system.satellites {
    identical(loaded.satellites[index], satellite)
  } by {
    saves_fix_a_body(loaded, system, numbers, index + 1)
  }
}

proof fn saves_fix_a_body(loaded: System, system: System, numbers: [Int], number: Int) {
  spec ours = loaded.satellites[number - 1]
  spec theirs = system.satellites[number - 1]

  require system.is_saved_as(numbers), loaded.is_saved_as(numbers), 0 < number < system.count()
  decreases system.level_of(number)

  claim identical(ours, theirs)

  elements_fix_the_orbit(ours.body.orbit, theirs.body.orbit)
  prove identical(ours.body, theirs.body)
  if theirs.body.parent != star {
    saves_fix_a_body(loaded, system, numbers, theirs.body.parent)
  }
}
