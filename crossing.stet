// Finds when a body next crosses a given distance from the origin.

part of orbits

pub type Direction = inward | outward

// `time` is the first tick on the new side of the distance.
pub data Crossing { time: Int, direction: Direction }

// The next crossing comes after the last time that an Int can hold.
pub data EndOfTime {}

EndOfTime is Shown {
  fn text(self) -> Text { "the next crossing is too late for an Int to hold" }
}

// Returns the first tick later than `after` at which the body has changed sides, or none if it
// never does. The two sides are `distance_at(time) <= distance`, and beyond that.
pub fn Orbit.next_crossing(self, distance: Int, after: Int) -> Crossing? fails EndOfTime {
  claim if succeeds and result is some(crossing) {
    crossing.time > after and crossing.time - after <= @elements.period
  }

  claim if succeeds and result is some(crossing) {
    match crossing.direction {
      :outward => @distance_at(crossing.time - 1) <= distance < @distance_at(crossing.time)
      :inward => @distance_at(crossing.time) <= distance < @distance_at(crossing.time - 1)
    }
  }

  // No crossing is skipped, none means never, and a failure hides no crossing that an Int can hold.
  claim if succeeds and result is some(crossing) {
    every time in after..crossing.time { @is_on_same_side(distance, after, time) }
  }

  claim if succeeds and result is none {
    every time: Int { @is_on_same_side(distance, after, time) }
  }

  claim if fails {
    every time in after..=Int.max_value() { @is_on_same_side(distance, after, time) }
  }

  claim if fails { after > Int.max_value() - @elements.period }
  claim never panics
  claim terminates
  claim never allocates

  leaves = @first_phase_beyond(distance) else {
    prove every time: Int { @is_on_same_side(distance, after, time) } by {
      distance_is_between_ends(self, after)
      distance_is_between_ends(self, time)  // Both ends are on one side, so every tick is.
    }

    return none
  }

  returns = @elements.period - leaves + 1

  now = @phase_at(after)
  (phase, direction) = if now < leaves {
    (leaves, Direction.outward)
  } else if now < returns {
    (returns, Direction.inward)
  } else {
    (leaves + @elements.period, Direction.outward)
  }

  proof stays_on_its_side(self, distance, leaves, after, phase - now)
  time = after.checked_add(phase - now) else fail EndOfTime {}
  proof phase_advances(self, after, time)
  Crossing { time, direction }
}

// The estimate and its neighbors nearly always settle a search. Halving does the rest if they
// don't.
const probes_near_estimate = 3

// Searches the way out, along which the distance never falls. Returns none if the body is always on
// one side. Each tick is judged by the code behind distance_at, so the two always agree.
fn Orbit.first_phase_beyond(self, distance: Int) -> Int? {
  claim if result is some(phase) { @leaves_at(distance, phase) }
  claim if result is none {
    distance < @distance_in_phase(0) or @distance_in_phase(@elements.period / 2) <= distance
  }

  last = @elements.period / 2
  estimate = try @estimate_last_phase_within(distance)

  var within = -1, beyond = last + 1, probes = 0
  while beyond - within > 1 {
    invariant -1 <= within < beyond <= last + 1

    // Each end is on its own side, once it has moved onto a real tick.
    invariant if within >= 0 { @distance_in_phase(within) <= distance }
    invariant if beyond <= last { @distance_in_phase(beyond) > distance }

    // Three probes and 56 halvings cover the longest period.
    invariant 0 <= probes <= 59 and beyond - within <= 1 << min(56, 59 - probes)
    decreases 59 - probes

    probe = if probes < probes_near_estimate {
      estimate.clamp(within + 1, beyond - 1)
    } else {
      (within + beyond) / 2
    }

    if @distance_in_phase(probe) <= distance { within = probe } else { beyond = probe }
    probes += 1
  }

  if 0 < beyond <= last { beyond } else { none }
}

// Runs the formulas backward, from the distance to E, to M and to a tick. Returns none if the whole
// ellipse is on one side.
fn Orbit.estimate_last_phase_within(self, distance: Int) -> Int? {
  claim (result is none) == not (@closest() <= distance < @farthest())

  // The halves that are added here and below undo the two roundings in distance_of.
  slope = (i128(distance) * one + one / 2 - 1).floor_div(@elements.semi_major_axis)
  rise = slope - @equation.slope(0)
  full_rise = 2 * @equation.eccentricity
  proof scaling_keeps_order(slope, one - @equation.eccentricity, @elements.semi_major_axis)
  proof scaling_keeps_order(slope, one + @equation.eccentricity, @elements.semi_major_axis)
  if not (0 <= rise < full_rise) { return none }

  anomaly = angle.from_haversine(Int((rise * one + one / 2) / full_rise))
  mean = @equation.mean_at(anomaly, angle.halves(anomaly).whole_sin())
  Int((i128(mean) * @elements.period) >> 63)
}
