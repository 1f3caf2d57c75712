// Why the search for a crossing misses nothing. The rounded distance never falls on the way out,
// and the way back mirrors it.

part of orbits

// The phase counts ticks, and starts again at each periapsis.
proof fn phase_advances(orbit: Orbit, time: Time, later: Time) {
  spec period = orbit.elements.period
  spec unwrapped = orbit.phase_at(time) + later - time

  require time <= later, unwrapped < 2 * period

  claim orbit.phase_at(later) == if unwrapped < period { unwrapped } else { unwrapped - period }
}

// The way back is as far from the origin as the way out.
proof fn distances_mirror(orbit: Orbit, phase: Int) {
  require 0 <= phase <= orbit.elements.period

  claim orbit.distance_in_phase(orbit.elements.period - phase) == orbit.distance_in_phase(phase)
}

spec fn Orbit.closest(self) -> Int {
  fixed.mul(one - @equation.eccentricity, @elements.semi_major_axis)
}

spec fn Orbit.farthest(self) -> Int {
  fixed.mul(one + @equation.eccentricity, @elements.semi_major_axis)
}

proof fn ticks_are_apart(orbit: Orbit, phase: Int, later: Int) {
  require 0 <= phase < later <= orbit.elements.period / 2
  claim orbit.mean_anomaly(later) - orbit.mean_anomaly(phase) >= 127

  quotient_bound(1 << 126, orbit.elements.period, 1 << 70)
}

proof fn distance_never_falls(orbit: Orbit, phase: Int, later: Int) {
  require 0 <= phase <= later <= orbit.elements.period / 2
  claim orbit.distance_in_phase(phase) <= orbit.distance_in_phase(later)

  if phase < later {
    ticks_are_apart(orbit, phase, later)
    kepler.solutions_rise(orbit.equation, orbit.mean_anomaly(phase), orbit.mean_anomaly(later))
    (before, after) = (orbit.place(phase).halves.haversine(), orbit.place(later).halves.haversine())
    mul_monotonic(before, after, 2 * orbit.equation.eccentricity)
  }
}

// The phase on the way out at which the body is as far away as it is at this time.
spec fn Orbit.outward_phase(self, time: Time) -> Int {
  min(@phase_at(time), @elements.period - @phase_at(time))
}

proof fn distance_is_between_ends(orbit: Orbit, time: Time) {
  spec last = orbit.elements.period / 2

  claim orbit.distance_in_phase(0) <= orbit.distance_at(time) <= orbit.distance_in_phase(last)

  distance_never_falls(orbit, 0, orbit.outward_phase(time))
  distance_never_falls(orbit, orbit.outward_phase(time), last)
}

proof fn side_follows_phase(orbit: Orbit, distance: Int, leaves: Int, time: Time) {
  require orbit.leaves_at(distance, leaves)
  claim (orbit.distance_at(time) > distance)
    == (leaves <= orbit.phase_at(time) <= orbit.elements.period - leaves)

  // A tick on the way back is judged by its mirror image.
  distances_mirror(orbit, orbit.phase_at(time))
  if orbit.outward_phase(time) < leaves {
    distance_never_falls(orbit, orbit.outward_phase(time), leaves - 1)
  } else {
    distance_never_falls(orbit, leaves, orbit.outward_phase(time))
  }
}

// Nothing changes during a wait that doesn't pass the phase of leaving or of returning.
proof fn stays_on_its_side(orbit: Orbit, distance: Int, leaves: Int, after: Time, wait: Int) {
  spec period = orbit.elements.period
  spec now = orbit.phase_at(after)

  require orbit.leaves_at(distance, leaves)
  require now + wait
    <= if now < leaves {
      leaves
    } else if now <= period - leaves {
      period - leaves + 1
    } else {
      period + leaves
    }

  claim every time: Int {
    if after <= time < after + wait { orbit.is_on_same_side(distance, after, time) }
  } by {
    // The side depends only on the phase, and the two phases are in the same stretch.
    if after <= time < after + wait {
      side_follows_phase(orbit, distance, leaves, after)
      side_follows_phase(orbit, distance, leaves, time)
    }
  }
}
