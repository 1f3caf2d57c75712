// Writes a system as whole numbers, and makes it again from them.

part of orbits

// Why some numbers weren't loaded.
pub type InvalidSave =
  // There aren't as many as the first one calls for.
  | length
  // This body's orbit is unsupported, or it doesn't fit where the numbers put it.
  | body(Int)

InvalidSave is Shown {
  fn text(self) -> Text {
    match self {
      :length => "a save must have the count of its bodies, and 9 numbers for each but the star"
      :body(number) => "body {number} of the save isn't one that the system could have"
    }
  }
}

const numbers_per_body = 9

// The count, and then each body's parent, elements and angles, in the order of their fields.
pub fn System.save(self) -> List<Int> {
  claim @is_saved_as(result)
  claim never panics
  claim terminates

  var numbers: List<Int> = [@count()]
  for index, satellite in @satellites {
    invariant numbers.size == 1 + index * numbers_per_body and numbers[0] == @count()
    invariant every earlier in 0..index {
      @satellites[earlier].body.is_saved_at(numbers, earlier + 1)
    }

    Body { parent, orbit, angles } = satellite.body
    numbers.extend([
      parent,
      orbit.elements.semi_major_axis,
      orbit.elements.eccentricity,
      orbit.elements.period,
      orbit.elements.periapsis_time,
      orbit.elements.velocity_ticks,
      angles.inclination,
      angles.ascending_node,
      angles.periapsis_argument,
    ])
  }

  numbers
}

// Makes the system that was saved as these numbers.
pub fn System.load(numbers: [Int]) -> System fails InvalidSave {
  claim if succeeds { result.is_saved_as(numbers) }
  claim if fails {
    every original: System { not original.is_saved_as(numbers) }
  }

  claim never panics
  claim terminates

  count = numbers.size / numbers_per_body + 1
  if numbers.size % numbers_per_body != 1 or numbers[0] != count { fail :length }

  // A parent may be a later body, so every body first gets its number by going round the star.
  var system = System()
  for number in 1..count {
    invariant system.count() == number and system.is_loaded_before(1, numbers)

    saved = saved_body(numbers, number)
    proof saved_bodies_can_be_added(system, numbers, saved.elements)
    _ = system.add(star, Orbit(saved.elements), saved.angles) catch _ { fail :body(number) }
  }

  // A body is carried along at most once by each of its ancestors, so this is linear too.
  for number in 1..count {
    invariant system.count() == count and system.is_loaded_before(number, numbers)

    parent = saved_body(numbers, number).parent
    if parent == star { continue }

    Body { orbit, angles, .. } = system.satellites[number - 1].body
    proof saved_bodies_can_be_moved(system, numbers, number)
    system.change(number, parent, orbit, angles) catch _ { fail :body(number) }
  }

  system
}

data SavedBody { parent: Int, elements: Elements, angles: Angles }

fn saved_body(numbers: [Int], number: Int) -> SavedBody {
  require 1 <= number and number * numbers_per_body < numbers.size

  start = 1 + (number - 1) * numbers_per_body
  [
    parent,
    semi_major_axis,
    eccentricity,
    period,
    periapsis_time,
    velocity_ticks,
    inclination,
    ascending_node,
    periapsis_argument,
  ] = numbers[start..start + numbers_per_body] else never

  SavedBody {
    parent,
    elements: Elements { semi_major_axis, eccentricity, period, periapsis_time, velocity_ticks },
    angles: Angles { inclination, ascending_node, periapsis_argument },
  }
}
