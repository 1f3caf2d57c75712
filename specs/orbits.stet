// The terms in which a lone orbit's claims are written.

part of orbits

// Any time that a call can be given. A lemma's Ints have no limits, so without this type a caller's
// proof wouldn't know that a lemma can pass its time on to the package's code.
type Time = Int where Int.min_value() <= it <= Int.max_value()

// Every Orbit claims this: the rest of it is worked out from its elements.
spec fn follows_from(elements: Elements, aspect: Int, circular_speed: Int, top_speed: Int) -> Bool {
  opaque

  (scale, e) = (eccentricity_scale, elements.eccentricity)
  first_out_of_range(elements) is none
    and aspect == fixed.sqrt_of_ratio(scale * scale - e * e, scale * scale)
    and circular_speed == fixed.sqrt_of_ratio(scale - e, scale + e)
    and 0 < circular_speed <= one
    and top_speed_of(elements, circular_speed) is some(speed)
    and speed == top_speed
}

// README.md's limits in the order of its table, apart from the one on speed.
spec fn first_out_of_range(elements: Elements) -> Unsupported? {
  if elements.semi_major_axis < 1 or elements.semi_major_axis > 1 << 62 { return :size }
  if elements.eccentricity < 0 or elements.eccentricity > 999_999_999 { return :eccentricity }
  if elements.period < 1 or elements.period > 1 << 56 { return :period }
  if elements.velocity_ticks < 1 { return :velocity_ticks }
  none
}

// The top speed is 2 pi a / period * sqrt((1 + e) / (1 - e)). This compares squares, so it's exact
// but for pi, which has 18 decimal places.
spec fn is_faster_than(elements: Elements, speed: Int) -> Bool {
  circle = 2 * 3_141_592_653_589_793_238 * elements.semi_major_axis * elements.velocity_ticks
  allowed = 1_000_000_000_000_000_000 * speed * elements.period
  circle * circle * (1_000_000_000 + elements.eccentricity)
    > allowed * allowed * (1_000_000_000 - elements.eccentricity)
}

spec fn Orbit.is_on_same_side(self, distance: Int, time: Time, other: Time) -> Bool {
  (@distance_at(time) <= distance) == (@distance_at(other) <= distance)
}

// The body changes sides at this phase of the way out.
spec fn Orbit.leaves_at(self, distance: Int, phase: Int) -> Bool {
  1 <= phase <= @elements.period / 2
    and @distance_in_phase(phase - 1) <= distance < @distance_in_phase(phase)
}
