// Orbits, times and angles for the tests to try.
import math { tau }
import orbits { Angles, Elements, Orbit, degree }

// In meters and milliseconds.
pub const earth = Elements {
  semi_major_axis: 149_597_870_700,
  eccentricity: 16_708_600,
  period: 31_558_149_764,
  velocity_ticks: 1_000,
}

// In kilometers and seconds from noon on 1 January 2000.
pub const earth_in_km = Elements {
  semi_major_axis: 149_598_261,
  eccentricity: 16_711_230,
  period: 31_558_150,
  periapsis_time: 216_797,
  velocity_ticks: 3_600,
}

pub const halley = Elements {
  semi_major_axis: 2_667_950_000_000,
  eccentricity: 967_140_000,
  period: 2_376_918_432_000,
  periapsis_time: 508_291_200_000,
  velocity_ticks: 1_000,
}

pub fn circle(semi_major_axis: Int, period: Int) -> Orbit {
  Orbit(Elements { semi_major_axis, eccentricity: 0, period })
}

pub fn small_circle() -> Orbit { circle(1_000, 40) }

pub fn large_circle() -> Orbit { circle(1_000_000, 400) }

pub fn per_two_ticks(orbit: Orbit) -> Orbit {
  Orbit(Elements { ..orbit.elements, velocity_ticks: 2 })
}

pub fn degrees(inclination: Int, node: Int, argument: Int) -> Angles {
  Angles {
    inclination: inclination * degree,
    ascending_node: node * degree,
    periapsis_argument: argument * degree,
  }
}

// The largest and most stretched orbit that a system accepts.
pub const widest = Elements { semi_major_axis: 1 << 60, eccentricity: 999_999_999, period: 1 << 56 }

// A number of up to 62 bits, drawn so that every width is as likely as any other.
pub data Wide { bits: u64, shift: u8 }

// Returns a number from 1 to 2^width.
pub fn Wide.up_to(self, width: Int) -> Int {
  bits = Int(@shift) % (width + 1)
  scrambled = Int((@bits *% 0x9e37_79b9_7f4a_7c15) >> 2)
  1 + scrambled % (1 << bits)
}

// Any supported orbit. Half of them are measured down from the most stretched one.
pub data AnyOrbit {
  size: Wide,
  shape: Wide,
  is_stretched: Bool,
  period: Wide,
  periapsis_time: Int,
  velocity_ticks: Wide,
}

pub fn AnyOrbit.elements(self) -> Elements {
  offset = (@shape.up_to(30) - 1) % 1_000_000_000
  slowed(Elements {
    semi_major_axis: @size.up_to(62),
    eccentricity: if @is_stretched { 999_999_999 - offset } else { offset },
    period: @period.up_to(56),
    periapsis_time: @periapsis_time,
    velocity_ticks: @velocity_ticks.up_to(62),
  })
}

// If an orbit is too fast to be supported, halves its velocity_ticks, and then its size, until it
// is.
pub fn slowed(take elements: Elements, limit: Int = 1 << 62) -> Elements {
  var slower = elements
  while top_speed(slower) > 0.999 * F64(limit) {
    if slower.velocity_ticks > 1 { slower.velocity_ticks /= 2 } else { slower.semi_major_axis /= 2 }
  }

  slower
}

pub fn top_speed(elements: Elements) -> F64 {
  stretch = F64(1_000_000_000 + elements.eccentricity) / F64(1_000_000_000 - elements.eccentricity)
  circumference = tau * F64(elements.semi_major_axis)
  circumference / F64(elements.period) * F64(elements.velocity_ticks) * stretch.sqrt()
}

// Every combination of the limits, and a few values between them.
pub fn corners() -> List<Elements> {
  var all = List<Elements>()
  for semi_major_axis in [1, 1 << 62] {
    for eccentricity in [0, 1, 500_000_000, 999_999_999] {
      for period in [1, 2, 3, (1 << 56) - 1, 1 << 56] {
        all.push(slowed(Elements {
          semi_major_axis,
          eccentricity,
          period,
          velocity_ticks: 1 << 62,
        }))
      }
    }
  }

  all
}

// Both ends of the ellipse, the first tick, and both ends of time.
pub fn times_at_limits(elements: Elements) -> [Int; 5] {
  require elements.periapsis_time == 0

  [0, 1, elements.period / 2, Int.min_value(), Int.max_value()]
}

// A time after the closest point and one before the farthest, which are often very near them.
pub fn times_near_ends(elements: Elements, offset: Wide) -> [Int; 2] {
  require elements.periapsis_time == 0

  [offset.up_to(56), elements.period / 2 - offset.up_to(56)]
}

// Any Int as an angle. Half of them are moved to within a billionth of a degree of a right angle.
pub data AnyAngle { bits: u64, is_near_right: Bool }

fn AnyAngle.billionths(self) -> Int {
  scrambled = Int.wrap(@bits *% 0x9e37_79b9_7f4a_7c15)
  if @is_near_right { scrambled % 8 * 90 * degree + scrambled.floor_mod(3) - 1 } else { scrambled }
}

// Any body that a system accepts as a planet.
pub data AnyBody { orbit: AnyOrbit, is_large: Bool, turns: [AnyAngle; 3] }

pub fn AnyBody.elements(self) -> Elements {
  elements = @orbit.elements()

  // The last bits of the arithmetic only show in the answers of a large orbit.
  as_planet(if @is_large { Elements { ..elements, semi_major_axis: 1 << 60 } } else { elements })
}

pub fn AnyBody.angles(self) -> Angles {
  Angles {
    inclination: @turns[0].billionths(),
    ascending_node: @turns[1].billionths(),
    periapsis_argument: @turns[2].billionths(),
  }
}

pub fn as_planet(elements: Elements) -> Elements {
  slowed(Elements { ..elements, semi_major_axis: min(elements.semi_major_axis, 1 << 60) }, 1 << 60)
}
