// Orbits for the tests to try.
import orbits { Elements }

// In meters and milliseconds.
pub const earth = Elements {
  semi_major_axis: 149_597_870_700,
  eccentricity: 16_708_600,
  period: 31_558_149_764,
}

pub const halley = Elements {
  semi_major_axis: 2_667_950_000_000,
  eccentricity: 967_140_000,
  period: 2_376_918_432_000,
  periapsis_time: 508_291_200_000,
}

// A number of up to 62 bits, drawn so that every width is as likely as any other.
pub data Wide { bits: u64, shift: u8 }

// Returns a number from 1 to 2^width.
pub fn Wide.up_to(self, width: Int) -> Int {
  bits = Int(@shift) % (width + 1)
  scrambled = Int((@bits *% 0x9e37_79b9_7f4a_7c15) >> 2)
  1 + scrambled % (1 << bits)
}

// Any supported orbit. Half of them are measured down from the most stretched one.
pub data AnyOrbit { size: Wide, shape: Wide, is_stretched: Bool, period: Wide, periapsis_time: Int }

pub fn AnyOrbit.elements(self) -> Elements {
  offset = (@shape.up_to(30) - 1) % 1_000_000_000
  Elements {
    semi_major_axis: @size.up_to(62),
    eccentricity: if @is_stretched { 999_999_999 - offset } else { offset },
    period: @period.up_to(56),
    periapsis_time: @periapsis_time,
  }
}

// Every combination of the limits, and a few values between them.
pub fn corners() -> List<Elements> {
  var all = List<Elements>()
  for semi_major_axis in [1, 1 << 62] {
    for eccentricity in [0, 1, 500_000_000, 999_999_999] {
      for period in [1, 2, 3, (1 << 56) - 1, 1 << 56] {
        all.push(Elements { semi_major_axis, eccentricity, period })
      }
    }
  }

  all
}
