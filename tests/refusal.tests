import orbits { Elements, EndOfTime, Orbit, Unsupported }
import ./samples { earth }

test "unsupported orbits are refused" {
  (lowest, highest) = (Int.min_value(), Int.max_value())
  for semi_major_axis in [lowest, -1, 0, (1 << 62) + 1, highest] {
    expect Orbit(Elements { ..earth, semi_major_axis }) fails :size
  }

  for eccentricity in [lowest, -1, 1_000_000_000, 1_500_000_000, highest] {
    expect Orbit(Elements { ..earth, eccentricity }) fails :eccentricity
  }

  for period in [lowest, -1, 0, (1 << 56) + 1, highest] {
    expect Orbit(Elements { ..earth, period }) fails :period
  }
}

test "velocity_ticks has to be positive" {
  expect Orbit(Elements {
    ..earth,
    velocity_ticks: each(0, -1, Int.min_value()),
  }) fails :velocity_ticks
}

test "a refusal names the first element that's out of range" {
  // With all of these in range, the orbit is still too fast.
  elements = Elements {
    semi_major_axis: each(1 << 62, 0, (1 << 62) + 1),
    eccentricity: each(999_999_999, -1, 1_000_000_000),
    period: each(1, 0, (1 << 56) + 1),
    velocity_ticks: each(1, 0),
  }

  if elements.semi_major_axis != 1 << 62 {
    expect Orbit(elements) fails :size
  } else if elements.eccentricity != 999_999_999 {
    expect Orbit(elements) fails :eccentricity
  } else if elements.period != 1 {
    expect Orbit(elements) fails :period
  } else if elements.velocity_ticks != 1 {
    expect Orbit(elements) fails :velocity_ticks
  } else {
    expect Orbit(elements) fails :speed
  }
}

test "each failure says what was wrong" {
  expect Unsupported.all.map(reason => "{reason.name}: {reason}") == [
    "size: an orbit's semi-major axis must be from 1 to 2^62",
    "eccentricity: an orbit's eccentricity must be from 0 to 999,999,999 billionths",
    "period: an orbit's period must be from 1 to 2^56 ticks",
    "velocity_ticks: an orbit's velocity_ticks must be at least 1",
    "speed: an orbit's top speed must be at most 2^62 units per velocity_ticks",
  ]

  expect "{EndOfTime {}}" == "the next crossing is too late for an Int to hold"
}

test "an orbit is refused exactly when its top speed is over the limit" {
  // 2^62 / (2 pi) is 733,972,625,820,500,306.6.
  fastest = Elements { semi_major_axis: 733_972_625_820_500_306, eccentricity: 0, period: 1 }
  expect orbits.max_speed - Orbit(fastest).state_at(0).velocity.y == 4
  expect Orbit(Elements { ..fastest, semi_major_axis: fastest.semi_major_axis + 1 }) fails :speed

  extreme = Elements { semi_major_axis: 1 << 62, eccentricity: 999_999_999, period: 1 }
  expect Orbit(Elements { ..extreme, velocity_ticks: Int.max_value() }) fails :speed
}

test "the limit on speed falls where mpmath puts it, for every shape" {
  // The last column is the largest size whose top speed is at most 2^62.
  for (eccentricity, period, velocity_ticks, largest) in [
    (1, 1, 1, 733_972_625_086_527_681),
    (16_708_600, 1_000, 7_000, 103_115_676_327_047_298),
    (500_000_000, 1 << 56, 1 << 58, 105_939_823_273_820_579),
    (967_140_000, 3, 1, 284_588_444_790_619_399),
    (999_999_999, 1, 1, 16_412_126_853_689),
    (999_999_999, 1 << 56, 1 << 42, 268_896_286_370_850_277),
  ] {
    fastest = Elements {
      semi_major_axis: largest - (largest >> 46),
      eccentricity,
      period,
      velocity_ticks,
    }

    expect Orbit(fastest) succeeds
    expect Orbit(Elements { ..fastest, semi_major_axis: largest + 1 }) fails :speed
  }
}
