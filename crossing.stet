// Finds when a body next crosses a given distance from the origin.

part of orbits

pub type Direction = inward | outward

// `time` is the first tick on the new side of the distance.
pub data Crossing { time: Int, direction: Direction }

// The next crossing comes after the last time that an Int can hold.
pub data EndOfTime {}

EndOfTime is Shown {
  fn text(self) -> Text { "the next crossing is too late for an Int to hold" }
}

// Returns the first tick later than `after` at which the body has changed sides, or none if it
// never does. The two sides are `distance_at(time) <= distance`, and beyond that.
pub fn Orbit.next_crossing(self, distance: Int, after: Int) -> Crossing? fails EndOfTime {
  claim if succeeds and result is some(crossing) {
    crossing.time > after and crossing.time - after <= @elements.period
  }

  claim if succeeds and result is some(crossing) {
    match crossing.direction {
      :outward => @distance_at(crossing.time - 1) <= distance < @distance_at(crossing.time)
      :inward => @distance_at(crossing.time) <= distance < @distance_at(crossing.time - 1)
    }
  }

  claim if fails { after > Int.max_value() - @elements.period }
  claim never panics
  claim terminates
  claim never allocates

  leaves = try @first_phase_beyond(distance)
  returns = @elements.period - leaves + 1

  now = @phase_at(after)
  (phase, direction) = if now < leaves {
    (leaves, Direction.outward)
  } else if now < returns {
    (returns, Direction.inward)
  } else {
    (leaves + @elements.period, Direction.outward)
  }

  time = after.checked_add(phase - now) else fail EndOfTime {}
  proof phase_advances(self, after, time)
  proof phase_advances(self, after, time - 1)
  proof distances_mirror(self, leaves)
  proof distances_mirror(self, leaves - 1)
  Crossing { time, direction }
}

// The estimate and its neighbors nearly always settle a search. Halving does the rest if they
// don't.
const probes_near_estimate = 3

// Searches the way out, along which the distance never falls. Returns none if the body is always on
// one side. Each tick is judged by the code behind distance_at, so the two always agree.
fn Orbit.first_phase_beyond(self, distance: Int) -> Int? {
  claim if result is some(phase) {
    1 <= phase <= @elements.period / 2
      and @distance_in_phase(phase - 1) <= distance < @distance_in_phase(phase)
  }

  estimate = try @estimate_last_phase_within(distance)
  last = @elements.period / 2

  var within = -1, beyond = last + 1, probes = 0
  while beyond - within > 1 {
    invariant -1 <= within < beyond <= last + 1

    // Each end is on its own side, once it has moved onto a real tick.
    invariant if within >= 0 { @distance_in_phase(within) <= distance }
    invariant if beyond <= last { @distance_in_phase(beyond) > distance }

    // Three probes and 56 halvings cover the longest period.
    invariant 0 <= probes <= 59 and beyond - within <= 1 << min(56, 59 - probes)
    decreases 59 - probes

    probe = if probes < probes_near_estimate {
      estimate.clamp(within + 1, beyond - 1)
    } else {
      (within + beyond) / 2
    }

    if @distance_in_phase(probe) <= distance { within = probe } else { beyond = probe }
    probes += 1
  }

  if 0 < beyond <= last { beyond } else { none }
}

// Runs the formulas backward, from the distance to E, to M and to a tick. Returns none if the whole
// ellipse is on one side.
fn Orbit.estimate_last_phase_within(self, distance: Int) -> Int? {
  // The halves that are added here and below undo the two roundings in distance_of.
  slope = (i128(distance) * one + one / 2 - 1).floor_div(@elements.semi_major_axis)
  rise = slope - @equation.slope(0)
  full_rise = 2 * @equation.eccentricity
  if not (0 <= rise < full_rise) { return none }

  anomaly = angle.from_haversine(Int((rise * one + one / 2) / full_rise))
  mean = @equation.mean_at(anomaly, angle.halves(anomaly).whole_sin())
  Int((i128(mean) * @elements.period) >> 63)
}

// The phase counts ticks, and starts again at each periapsis.
proof fn phase_advances(orbit: Orbit, time: Int, later: Int) {
  spec period = orbit.elements.period
  spec unwrapped = orbit.phase_at(time) + later - time

  require time <= later, unwrapped < 2 * period

  claim orbit.phase_at(later) == if unwrapped < period { unwrapped } else { unwrapped - period }
}

// The way back is as far from the origin as the way out.
proof fn distances_mirror(orbit: Orbit, phase: Int) {
  require 0 <= phase <= orbit.elements.period

  claim orbit.distance_in_phase(orbit.elements.period - phase) == orbit.distance_in_phase(phase)
}
