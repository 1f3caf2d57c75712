// What a body and its ancestors add up to. Each body keeps its own totals, so a limit can be
// checked without climbing to the star.

part of orbits

// The speed has 62 bits after the point.
data Totals { levels: Int = 0, size: Int = 0, speed: i128 = 0 }

fn totals_in(satellites: [Satellite], number: Int) -> Totals {
  require 0 <= number <= satellites.size

  if number == star { Totals {} } else { satellites[number - 1].totals }
}

fn Totals.plus(self, orbit: Orbit) -> Totals {
  Totals {
    levels: @levels + 1,
    size: @size + orbit.elements.semi_major_axis,
    speed: @speed + orbit.top_speed,
  }
}

// What a body's totals become when an ancestor's change.
fn Totals.shifted(self, before: Totals, after: Totals) -> Totals {
  proved require @is_within_limits(), before.is_within_limits(), after.is_within_limits()

  Totals {
    levels: @levels - before.levels + after.levels,
    size: @size - before.size + after.size,
    speed: @speed - before.speed + after.speed,
  }
}

// Fails with the first limit, in README.md's order, that any of these bodies is past.
fn check_limits(bodies: [Totals]) fails Refused {
  if bodies.any(totals => totals.is_too_deep()) { fail :depth }
  if bodies.any(totals => totals.is_too_large()) { fail :size }
  if bodies.any(totals => totals.is_too_fast()) { fail :speed }
}

fn Totals.is_too_deep(self) -> Bool { @levels > max_levels }
fn Totals.is_too_large(self) -> Bool { @size > max_total_size }
fn Totals.is_too_fast(self) -> Bool { @speed > i128(max_total_speed) * one }

// The rest of this file is only for claims and proofs.

spec fn Totals.is_within_limits(self) -> Bool {
  0 <= @levels <= max_levels
    and 0 <= @size <= max_total_size
    and 0 <= @speed <= max_total_speed * one
}

spec fn Totals.is_shifted(self, earlier: Totals, before: Totals, after: Totals) -> Bool {
  @levels == earlier.levels - before.levels + after.levels
    and @size == earlier.size - before.size + after.size
    and @speed == earlier.speed - before.speed + after.speed
}

spec fn Totals.are_of(self, chain: [Orbit]) -> Bool {
  @levels == chain.size and @size == total_size(chain) and @speed == total_speed(chain)
}

spec fn Totals.covers(self, chain: [Orbit]) -> Bool {
  chain.size <= @levels and total_size(chain) <= @size and total_speed(chain) <= @speed
}
