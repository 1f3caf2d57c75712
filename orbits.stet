// Positions on an elliptical orbit at any date, worked out in whole numbers, so that every machine
// gets the same ones.
//
// The caller chooses the unit of length and the unit of time, which is called a tick. The body
// that's orbited is at the origin. The closest point, or periapsis, is on the positive x axis, and
// the orbit runs counterclockwise from there. A System turns such orbits in space, and joins them
// into a star's planets and moons.

pub module

must not panic
must terminate
must be proved

part changes
part crossing
part laws
part satellites
part saves
part space
part systems
part totals
part specs/changes
part specs/orbits
part specs/saves
part specs/systems
part proofs/changes
part proofs/crossing
part proofs/phase
part proofs/saves
part proofs/space
part proofs/speed
part proofs/systems

import ./src/angle { Angle, Halves }
import ./src/fixed { Fixed, Fraction, one }
import ./src/kepler { Equation }
import ./src/moons { Moons }
import ./src/orientation { Orientation }

// The eccentricity 1, in the billionths that Elements uses.
pub const eccentricity_scale = 1_000_000_000

// Twice this is the farthest that a body can go, and that has to fit in an Int.
pub const max_semi_major_axis = 1 << 62

// A tick of the longest period is still 128 units of angle. The solver misses by far less than
// that, so its rounding can't put two ticks in the wrong order.
pub const max_period = 1 << 56

// The most that a body may move in `velocity_ticks`, which leaves an Int room for rounding.
pub const max_speed = 1 << 62

// What a caller says about an orbit.
pub data Elements {
  // The size: half of the ellipse's longest width.
  semi_major_axis: Int,
  // The shape, in billionths: 0 is a circle, and 999_999_999 is the most stretched ellipse.
  eccentricity: Int,
  // The ticks that one revolution takes.
  period: Int,
  // Any time at which the body is at its closest point.
  periapsis_time: Int = 0,
  // A velocity is in whole units of length per this many ticks. Raise it for finer velocities.
  velocity_ticks: Int = 1,
}

// Why an orbit was refused.
pub type Unsupported = size | eccentricity | period | velocity_ticks | speed

Unsupported is Shown {
  fn text(self) -> Text {
    match self {
      :size => "an orbit's semi-major axis must be from 1 to 2^62"
      :eccentricity => "an orbit's eccentricity must be from 0 to 999,999,999 billionths"
      :period => "an orbit's period must be from 1 to 2^56 ticks"
      :velocity_ticks => "an orbit's velocity_ticks must be at least 1"
      :speed => "an orbit's top speed must be at most 2^62 units per velocity_ticks"
    }
  }
}

pub data Vector { x: Int, y: Int }

pub data State { position: Vector, velocity: Vector, distance: Int }

// An orbit that's ready for questions. It never changes, and holds nothing on the heap.
pub type Orbit {
  pub readonly elements: Elements,
  equation: Equation,
  // The ellipse's width over its length, which is the square root of 1 - e^2.
  aspect: Fraction,
  // The speed at the periapsis, with 62 bits after the point.
  top_speed: i128,
  // The speed of a circular orbit with the same size and period, over the top speed.
  circular_speed: Fraction,
  // How far the mean anomaly turns in a tick, with 63 more bits than an Angle has.
  angle_per_tick: i128,
  // The first time from 0 on at which the body is at its closest point.
  first_periapsis: Int,
}
  where 0 <= first_periapsis < elements.period <= max_period
    and 1 <= elements.semi_major_axis <= max_semi_major_axis
    and 0 <= top_speed <= i128(max_speed) * one
  claim @first_periapsis == @elements.periapsis_time.floor_mod(@elements.period)
  claim @equation.eccentricity == @elements.eccentricity * one / 1_000_000_000
  claim @angle_per_tick == (1 << 126) / @elements.period
  claim @circular_speed * @circular_speed <= (one - @equation.eccentricity) * one
  claim follows_from(@elements, @aspect, @circular_speed, @top_speed)

pub fn Orbit.new(elements: Elements) -> Orbit fails Unsupported {
  claim if succeeds { result.elements == elements }
  claim match first_out_of_range(elements) {
    some(element) => fails reason and reason == element
    none => succeeds or fails :speed
  }

  // Rounding blurs the limit on speed, by at most one part in 2^46.
  claim if fails :speed { is_faster_than(elements, (1 << 62) - (1 << 16)) }
  claim if succeeds { not is_faster_than(elements, (1 << 62) + 1) }
  claim never panics
  claim terminates

  Elements { semi_major_axis, eccentricity, period, periapsis_time, velocity_ticks } = elements
  if not (1 <= semi_major_axis <= max_semi_major_axis) { fail :size }
  if not (0 <= eccentricity < eccentricity_scale) { fail :eccentricity }
  if not (1 <= period <= max_period) { fail :period }
  if velocity_ticks < 1 { fail :velocity_ticks }

  circular_speed =
    fixed.sqrt_of_ratio(eccentricity_scale - eccentricity, eccentricity_scale + eccentricity)
  proof speed_limit_is_true(elements, circular_speed)
  top_speed = top_speed_of(elements, circular_speed) else fail :speed

  scale_squared = eccentricity_scale * eccentricity_scale
  Orbit {
    elements,
    equation: Equation(fixed.div(eccentricity, eccentricity_scale)),
    aspect: fixed.sqrt_of_ratio(scale_squared - eccentricity * eccentricity, scale_squared),
    top_speed,
    circular_speed,
    angle_per_tick: (i128(1) << 126) / period,
    first_periapsis: periapsis_time.floor_mod(period),
  }
}

// A circular orbit covers 2 pi a in a period. Returns none if the top speed is over max_speed.
fn top_speed_of(elements: Elements, circular_speed: Fraction) -> i128? {
  proved require first_out_of_range(elements) is none, circular_speed > 0
  claim (result is not none) == rounds_within_limit(elements, circular_speed)
  claim if result is some(speed) { 0 <= speed <= max_speed * one }

  two_pi = i128(angle.half_pi) * 4 * one
  reach = i128(elements.semi_major_axis) * elements.velocity_ticks
  divisor = i128(elements.period) * circular_speed
  if reach > divisor { return none }  // That's over six times the limit.

  // Scaling by a ratio of at most 1 can't overflow.
  speed = two_pi.mul_div(reach, divisor, :half_up) else never
  proof scaling_keeps_order(speed, max_speed * one, divisor)
  proof scaling_keeps_order(speed, max_speed * one + 1, divisor)
  if speed <= i128(max_speed) * one { speed } else { none }
}

// The position, velocity and distance at a time, for one solution of the equation.
pub fn Orbit.state_at(self, time: Int) -> State {
  claim never panics
  claim terminates
  claim never allocates

  place = @place(@phase_at(time))
  State {
    position: @position_of(place),
    velocity: @velocity_of(place),
    distance: @distance_of(place),
  }
}

// Where the body is at a time, which may be any Int.
pub fn Orbit.position_at(self, time: Int) -> Vector {
  claim never panics
  claim terminates
  claim never allocates

  @position_of(@place(@phase_at(time)))
}

// How far the body is from the origin at a time.
pub fn Orbit.distance_at(self, time: Int) -> Int {
  claim never panics
  claim terminates
  claim never allocates

  @distance_in_phase(@phase_at(time))
}

fn Orbit.distance_in_phase(self, phase: Int) -> Int {
  require 0 <= phase <= @elements.period

  @distance_of(@place(phase))
}

// The ticks since the body was last at its closest point. A time is only ever used through this, so
// every revolution is the same.
fn Orbit.phase_at(self, time: Int) -> Int {
  claim result == (time - @first_periapsis).floor_mod(@elements.period)

  phase = time.floor_mod(@elements.period) - @first_periapsis
  if phase < 0 { phase + @elements.period } else { phase }
}

// A point of the orbit. The way back is the mirror image of the way out, and has the same halves.
data Place { halves: Halves, is_returning: Bool }

fn Orbit.place(self, phase: Int) -> Place {
  proved require 0 <= phase <= @elements.period

  // Each end of the ellipse is its own mirror image.
  claim if phase == 0 or 2 * phase == @elements.period { result.halves.whole_sin() == 0 }

  remaining = @elements.period - phase
  solution = @equation.solve(@mean_anomaly(min(phase, remaining)))
  Place { halves: solution.halves, is_returning: remaining < phase }
}

// The angle for a phase in the first half of the orbit, rounded to the nearest.
fn Orbit.mean_anomaly(self, phase: Int) -> Angle {
  proved require 0 <= 2 * phase <= @elements.period
  claim if 2 * phase == @elements.period { result == angle.half_turn }

  // It's within one unit of phase / period of a turn.
  claim (result * @elements.period - (phase << 63)).abs() <= @elements.period by {
    angle_is_true(phase, @elements.period, @angle_per_tick, result)
  }

  proof mul_monotonic(2 * phase, @elements.period, @angle_per_tick)
  Int((@angle_per_tick * phase + one) >> 63)
}

fn Orbit.position_of(self, place: Place) -> Vector {
  (along, across) = @position_shares(place.halves)
  x = fixed.mul(along, @elements.semi_major_axis)
  y = fixed.mul(across, @elements.semi_major_axis)
  Vector { x, y: if place.is_returning { -y } else { y } }
}

// On the way out, x = a (cos E - e), and y = b sin E. These are fractions of a.
inline fn Orbit.position_shares(self, halves: Halves) -> (Fixed, Fixed) {
  (halves.whole_cos() - @equation.eccentricity, fixed.mul(halves.whole_sin(), @aspect))
}

fn Orbit.velocity_of(self, place: Place) -> Vector {
  (leftward, upward) = @velocity_shares(place.halves)
  x = fixed.mul_wide_by_fixed(@top_speed, leftward)
  Vector {
    x: if place.is_returning { x } else { -x },
    y: fixed.mul_wide_by_fixed(@top_speed, upward),
  }
}

// On the way out, as fractions of the top speed, x falls at circular_speed sin E / (1 - e cos E),
// and y rises at (1 - e) cos E / (1 - e cos E).
inline fn Orbit.velocity_shares(self, halves: Halves) -> (Fixed, Fixed) {
  slope = @equation.slope(halves.haversine())
  proof leftward_share_fits(self, halves)
  leftward = fixed.mul_div(halves.whole_sin(), @circular_speed, slope)
  upward = fixed.mul_div(halves.whole_cos(), one - @equation.eccentricity, slope)
  (leftward, upward)
}

// r = a (1 - e cos E).
fn Orbit.distance_of(self, place: Place) -> Int {
  fixed.mul(@equation.slope(place.halves.haversine()), @elements.semi_major_axis)
}
