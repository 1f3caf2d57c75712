// Puts a body on a new orbit, along with whatever goes round it.

part of orbits

// Why a body wasn't changed.
pub type ChangeRefused =
  // The number is the star's, or no body's.
  | number
  // The new parent is the body itself, or goes with it.
  | cycle
  // The body couldn't have been added in its new place.
  | place(Refused)
  // A body that goes with it would be past the limit on depth, size or speed.
  | carried(Refused)

ChangeRefused is Shown {
  fn text(self) -> Text {
    match self {
      :number => "only a body that was added can be changed"
      :cycle => "a body can't go round itself, or round a body that goes with it"
      :place(reason) => "{reason}"
      :carried(reason) => "a body that goes with the changed one wouldn't fit: {reason}"
    }
  }
}

// Gives a body a new parent, orbit and angles, at every date. Whatever goes round it goes with it,
// and the work depends only on how many bodies that is.
pub fn System.change(edit self, number: Int, parent: Int, orbit: Orbit, angles: Angles = Angles {})
    fails ChangeRefused {
  if number == star or not @has(number) { fail :number }

  carried = @carried_by(number)
  if parent == number or carried.has(parent) { fail :cycle }

  changed = @satellite_for(parent, orbit, angles) catch reason { fail :place(reason) }
  before = totals_in(@satellites, number)
  shifted = carried.map(moon => totals_in(@satellites, moon).shifted(before, changed.totals))
  if shifted.any(totals => totals.is_too_deep()) { fail :carried(:depth) }
  if shifted.any(totals => totals.is_too_large()) { fail :carried(:size) }
  if shifted.any(totals => totals.is_too_fast()) { fail :carried(:speed) }

  for index, moon in carried { @satellites[moon - 1].totals = shifted[index] }
  @satellites[number - 1] = changed
  @moons.move(number, parent)
}

// A body's moons, and their moons, and so on.
fn System.carried_by(self, number: Int) -> List<Int> {
  var found = List<Int>(), generation = @moons.of([number])
  while not generation.is_empty() {
    found.extend(generation)
    generation = @moons.of(generation)
  }

  found
}

// What a body's totals become when an ancestor's change.
fn Totals.shifted(self, before: Totals, after: Totals) -> Totals {
  Totals {
    levels: @levels - before.levels + after.levels,
    size: @size - before.size + after.size,
    speed: @speed - before.speed + after.speed,
  }
}
