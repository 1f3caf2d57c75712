// Puts a body on a new orbit, along with whatever goes round it.

part of orbits

// Why a body wasn't changed.
pub type ChangeRefused =
  // The number is the star's, or no body's.
  | number
  // The new parent is the body itself, or goes with it.
  | cycle
  // The body couldn't have been added in its new place.
  | place(Refused)
  // A body that goes with it would be past the limit on depth, size or speed.
  | carried(Refused)

ChangeRefused is Shown {
  fn text(self) -> Text {
    match self {
      :number => "only a body that was added can be changed"
      :cycle => "a body can't go round itself, or round a body that goes with it"
      :place(reason) => "{reason}"
      :carried(reason) => "a body that goes with the changed one wouldn't fit: {reason}"
    }
  }
}

// Gives a body a new parent, orbit and angles, at every date. Whatever goes round it goes with it,
// and the work depends only on how many bodies that is.
pub fn System.change(edit self, number: Int, parent: Int, orbit: Orbit, angles: Angles = Angles {})
    fails ChangeRefused {
  claim match (old self).first_change_refusal(number, parent, orbit) {
    some(first) => fails reason and reason == first
    none => succeeds
  }

  claim if fails { identical(self, old self) }
  claim if succeeds { @holds(number, Body { parent, orbit, angles }) }
  claim @differs_only_in(number, old self)
  claim never panics
  claim terminates

  if number == star or not @has(number) { fail :number }

  carried = @carried_by(number)
  proof carried_go_with(self, number, carried)
  if parent == number or carried.has(parent) { fail :cycle }

  changed = @satellite_for(parent, orbit, angles) catch reason { fail :place(reason) }
  before = totals_in(@satellites, number)
  shifted = carried.map(moon => totals_in(@satellites, moon).shifted(before, changed.totals))
  proof shifted_totals_are_true(self, number, carried, shifted, changed)
  check_limits(shifted) catch limit { fail :carried(limit) }

  spec earlier = self
  @moons.move(number, parent)
  for index, moon in carried {
    invariant are_shifted(@satellites, earlier.satellites, carried[..index], before, changed.totals)

    @satellites[moon - 1].totals = shifted[index]
  }

  spec with_old_body = @satellites
  @satellites[number - 1] = changed
  proof totals_stay_true(earlier, with_old_body, @satellites, carried, number, changed)
}
