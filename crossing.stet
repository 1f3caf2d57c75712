// Finds when a body next crosses a given distance from the origin.

part of orbits

pub type Direction = inward | outward

// `time` is the first tick on the new side of the distance.
pub data Crossing { time: Int, direction: Direction }

// The next crossing comes after the last time that an Int can hold.
pub data EndOfTime {}

EndOfTime is Shown {
  fn text(self) -> Text { "the next crossing is too late for an Int to hold" }
}

// Returns the first tick later than `after` at which the body has changed sides, or none if it
// never does. The two sides are `distance_at(time) <= distance`, and beyond that.
pub fn Orbit.next_crossing(self, distance: Int, after: Int) -> Crossing? fails EndOfTime {
  leaves = try @first_phase_beyond(distance)
  returns = @elements.period - leaves + 1

  now = @phase_at(after)
  (phase, direction) = if now < leaves {
    (leaves, Direction.outward)
  } else if now < returns {
    (returns, Direction.inward)
  } else {
    (leaves + @elements.period, Direction.outward)
  }

  time = after.checked_add(phase - now) else fail EndOfTime {}
  Crossing { time, direction }
}

// The estimate and its neighbors nearly always settle a search. Halving does the rest if they
// don't.
const probes_near_estimate = 3

// Searches the way out, along which the distance never falls. Returns none if the body is always on
// one side. Each tick is judged by the code behind distance_at, so the two always agree.
fn Orbit.first_phase_beyond(self, distance: Int) -> Int? {
  estimate = try @estimate_last_phase_within(distance)
  last = @elements.period / 2

  var within = -1, beyond = last + 1, probes = 0
  while beyond - within > 1 {
    probe = if probes < probes_near_estimate {
      estimate.clamp(within + 1, beyond - 1)
    } else {
      (within + beyond) / 2
    }

    if @distance_of(@place(probe)) <= distance { within = probe } else { beyond = probe }
    probes += 1
  }

  if 0 < beyond <= last { beyond } else { none }
}

// Runs the formulas backward, from the distance to E, to M and to a tick. Returns none if the whole
// ellipse is on one side.
fn Orbit.estimate_last_phase_within(self, distance: Int) -> Int? {
  // The halves that are added here and below undo the two roundings in distance_of.
  slope = (i128(distance) * one + one / 2 - 1).floor_div(@elements.semi_major_axis)
  rise = slope - @equation.slope(0)
  full_rise = 2 * @equation.eccentricity
  if not (0 <= rise < full_rise) { return none }

  anomaly = angle.from_haversine(Int((rise * one + one / 2) / full_rise))
  mean = @equation.mean_at(anomaly, angle.halves(anomaly).whole_sin())
  Int((i128(mean) * @elements.period) >> 63)
}
