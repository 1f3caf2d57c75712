// A slow and plain orbit to compare the package with. It follows the textbook, in radians, with 90
// bits after the point. It has no table, no Newton steps and no symmetry, and calls none of the
// package's code.
import orbits { Angles, Elements }

pub const unit = i128(1) << 90
pub const pi: i128 = 0xc90_fdaa_2216_8c23_4c4c_6629

// Lengths are in semi-major axes, and speeds are in semi-major axes per radian of mean anomaly.
pub data Truth { x: i128, y: i128, distance: i128, velocity_x: i128, velocity_y: i128 }

pub fn truth_at(elements: Elements, time: Int) -> Truth {
  phase = (i128(time) - elements.periapsis_time).floor_mod(elements.period)
  mean = ratio(2 * pi, phase, elements.period)
  e = ratio(unit, elements.eccentricity, 1_000_000_000)

  var low: i128 = 0, high = 2 * pi
  while high - low > 1 {
    middle = (low + high) / 2
    if middle - times(e, sin(middle)) <= mean { low = middle } else { high = middle }
  }

  cos = sin(low + pi / 2)
  aspect = sqrt(unit - times(e, e))
  distance = unit - times(e, cos)
  Truth {
    x: cos - e,
    y: times(aspect, sin(low)),
    distance,
    velocity_x: -ratio(sin(low), unit, distance),
    velocity_y: ratio(aspect, cos, distance),
  }
}

// A length or a part of a velocity from a Truth, in 2^-20 of the orbit's own units.
pub fn scaled_length(elements: Elements, length: i128) -> i128 {
  ratio(length, elements.semi_major_axis, unit >> 20)
}

pub fn scaled_velocity(elements: Elements, part: i128) -> i128 {
  reach = i128(elements.semi_major_axis) * elements.velocity_ticks
  ratio(times(part, 2 * pi), reach, (unit >> 20) * elements.period)
}

// Turns a point about z by the argument, then about x by the inclination, then about z by the node.
pub fn turned(x: i128, y: i128, angles: Angles) -> [i128; 3] {
  (spun_x, spun_y) = turned_in_plane(x, y, angles.periapsis_argument)
  (tilted_y, z) = turned_in_plane(spun_y, 0, angles.inclination)
  (swung_x, swung_y) = turned_in_plane(spun_x, tilted_y, angles.ascending_node)
  [swung_x, swung_y, z]
}

fn turned_in_plane(a: i128, b: i128, billionths: Int) -> (i128, i128) {
  radians = ratio(pi, billionths % 360_000_000_000, 180_000_000_000)
  (sine, cosine) = (sin(radians), sin(radians + pi / 2))
  (times(a, cosine) - times(b, sine), times(a, sine) + times(b, cosine))
}

pub fn ratio(a: i128, b: i128, c: i128) -> i128 {
  a.mul_div(b, c, :half_even) else panic("it fits")
}

fn times(a: i128, b: i128) -> i128 { ratio(a, b, unit) }

pub fn sqrt(square: i128) -> i128 {
  var root = square + unit
  for _ in 0..60 { root = (root + ratio(square, unit, root)) / 2 }
  root
}

fn sin(radians: i128) -> i128 {
  square = times(radians, radians)
  var sum: i128 = 0, term = radians, power = 1
  while term != 0 {
    sum += term
    term = -ratio(term, square, unit * (power + 1) * (power + 2))
    power += 2
  }

  sum
}
