// README.md's layout of a save. It shares nothing with the code in saves.stet, so that a slip in
// one can't hide in the other.

part of orbits

// A body's nine numbers, in order.
spec type Field =
  | parent
  | semi_major_axis
  | eccentricity
  | period
  | periapsis_time
  | velocity_ticks
  | inclination
  | ascending_node
  | periapsis_argument

// The count comes first, and the star has no numbers.
spec fn save_size(count: Int) -> Int { 1 + 9 * (count - 1) }

spec fn has_fields_of(numbers: [Int], number: Int) -> Bool {
  1 <= number and save_size(number + 1) <= numbers.size
}

// A body's numbers begin where a save of just the bodies before it would end.
spec fn saved_field(numbers: [Int], number: Int, field: Field) -> Int {
  require has_fields_of(numbers, number)

  numbers[save_size(number) + Int(field)]
}

// These are the numbers for this system.
pub spec fn System.is_saved_as(self, numbers: [Int]) -> Bool {
  numbers.size == save_size(@count())
    and numbers[0] == @count()
    and every index, satellite in @satellites { satellite.body.is_saved_at(numbers, index + 1) }
}

spec fn Body.is_saved_at(self, numbers: [Int], number: Int) -> Bool {
  require has_fields_of(numbers, number)

  saved_field(numbers, number, :parent) == @parent and @has_saved_orbit(numbers, number)
}

spec fn Body.has_saved_orbit(self, numbers: [Int], number: Int) -> Bool {
  require has_fields_of(numbers, number)

  @orbit.elements.are_saved_at(numbers, number)
    and saved_field(numbers, number, :inclination) == @angles.inclination
    and saved_field(numbers, number, :ascending_node) == @angles.ascending_node
    and saved_field(numbers, number, :periapsis_argument) == @angles.periapsis_argument
}

spec fn Elements.are_saved_at(self, numbers: [Int], number: Int) -> Bool {
  require has_fields_of(numbers, number)

  saved_field(numbers, number, :semi_major_axis) == @semi_major_axis
    and saved_field(numbers, number, :eccentricity) == @eccentricity
    and saved_field(numbers, number, :period) == @period
    and saved_field(numbers, number, :periapsis_time) == @periapsis_time
    and saved_field(numbers, number, :velocity_ticks) == @velocity_ticks
}
