import orbits { Crossing, Elements, EndOfTime, Orbit, State, Vector }
import ./samples { AnyOrbit, Wide, corners, earth, halley, times_near_ends }

// The plain version looks at every tick of the next revolution.
fn crossing_by_waiting(orbit: Orbit, distance: Int, after: Int) -> Crossing? {
  is_within = orbit.distance_at(after) <= distance
  for time in after + 1..=after + orbit.elements.period {
    if (orbit.distance_at(time) <= distance) != is_within {
      return Crossing { time, direction: if is_within { :outward } else { :inward } }
    }
  }

  none
}

// For orbits that are too long to wait for, this checks a revolution's two crossings, and that no
// tick near either is on the wrong side.
fn expect_clean_crossings(elements: Elements, distance: Int) {
  orbit = Orbit(Elements { ..elements, periapsis_time: 0 })
  crosses = orbit.distance_at(0) <= distance < orbit.distance_at(elements.period / 2)
  first = orbit.next_crossing(distance, 0)
  expect (first is not none) == crosses

  out = first else return
  back = orbit.next_crossing(distance, out.time) else panic("what goes out comes back")
  expect out.direction == :outward and back.direction == :inward
  expect orbit.next_crossing(distance, back.time)
    == Crossing { ..out, time: out.time + elements.period }
  for offset in -4..4 {
    for time in [out.time + offset, back.time + offset] {
      is_beyond = out.time <= time.floor_mod(elements.period) < back.time
      expect (orbit.distance_at(time) > distance) == is_beyond
    }
  }
}

test "Halley's comet is inside Earth's orbit for 78 days" {
  orbit = Orbit(halley)
  arrives = orbit.next_crossing(earth.semi_major_axis, 0) else panic("it comes closer")
  leaves = orbit.next_crossing(earth.semi_major_axis, arrives.time) else panic("it leaves")
  expect arrives.direction == :inward and leaves.direction == :outward
  expect (leaves.time - arrives.time) / 86_400_000 == 78
}

test "every crossing of a small orbit is the one that waiting finds" {
  orbit = Orbit(Elements {
    semi_major_axis: each(1, 10),
    eccentricity: each(0, 300_000_000, 999_999_999),
    period: each(1, 2, 3, 4, 7, 24),
    periapsis_time: 5,
  })

  for distance in -1..=21 {
    for after in -2..=orbit.elements.period {
      expect orbit.next_crossing(distance, after) == crossing_by_waiting(orbit, distance, after)
    }
  }
}

test "a short orbit's crossing is the one that waiting finds" (
  sample: AnyOrbit,
  ticks: u8,
  at: Int,
  after: i32,
) {
  orbit = Orbit(samples.slowed(Elements { ..sample.elements(), period: Int(ticks) + 1 }))
  distance = orbit.distance_at(at) + each(-1, 0)
  expect orbit.next_crossing(distance, after) == crossing_by_waiting(orbit, distance, after)
}

test "a long orbit's crossings are clean" (sample: AnyOrbit, offset: Wide) {
  elements = Elements { ..sample.elements(), periapsis_time: 0 }
  for time in times_near_ends(elements, offset) {
    expect_clean_crossings(elements, Orbit(elements).distance_at(time) + each(-1, 0))
  }
}

test "the limits' crossings are clean" {
  for elements in corners() {
    orbit = Orbit(elements)
    (closest, farthest) = (orbit.distance_at(0), orbit.distance_at(elements.period / 2))
    for distance in [
      Int.min_value(),
      closest - 1,
      closest,
      elements.semi_major_axis,
      farthest - 1,
      farthest,
      Int.max_value(),
    ] {
      expect_clean_crossings(elements, distance)
    }
  }
}

test "the distance never falls on the way out, even with the finest ticks" (
  sample: AnyOrbit,
  offset: Wide,
) {
  elements = Elements {
    semi_major_axis: 1 << 62,
    eccentricity: sample.elements().eccentricity,
    period: 1 << 56,
  }

  orbit = Orbit(elements)
  for time in [offset.up_to(55) - 1, (1 << 55) - offset.up_to(55)] {
    expect orbit.distance_at(time) <= orbit.distance_at(time + 1)
  }
}

test "a pass that lasts one tick isn't missed" {
  orbit = Orbit(Elements { semi_major_axis: 1 << 40, eccentricity: 999_999_999, period: 1_000 })
  expect orbit.next_crossing(2_000, 1) == Crossing { time: 1_000, direction: :inward }
  expect orbit.next_crossing(2_000, 1_000) == Crossing { time: 1_001, direction: :outward }
}

// Its distance runs from 500 to 1,500.
fn oval(period: Int) -> Orbit {
  Orbit(Elements { semi_major_axis: 1_000, eccentricity: 500_000_000, period })
}

test "a distance that's only exceeded between two ticks isn't crossed" {
  expect [0, 1, 2].map(time => oval(3).distance_at(time)) == [500, 1_376, 1_376]
  expect oval(3).next_crossing(1_450, 0) is none
  expect oval(4).next_crossing(1_450, 0) == Crossing { time: 2, direction: :outward }
  expect oval(4).next_crossing(1_450, 2) == Crossing { time: 3, direction: :inward }
}

test "grazing a distance at the closest point is a crossing, and at the farthest isn't" {
  orbit = oval(40)
  expect orbit.next_crossing(500, 0) == Crossing { time: 1, direction: :outward }
  expect orbit.next_crossing(500, 1) == Crossing { time: 40, direction: :inward }
  expect orbit.distance_at(20) == 1_500
  expect orbit.next_crossing(1_500, 0) is none
  expect orbit.next_crossing(1_499, 0) == Crossing { time: 20, direction: :outward }
}

test "a closest point that rounds to the origin crosses the distance 0" {
  orbit = Orbit(Elements { semi_major_axis: 1_000, eccentricity: 999_999_999, period: 8 })
  zero = Vector { x: 0, y: 0 }
  expect orbit.state_at(0)
    == State { position: zero, velocity: Vector { x: 0, y: 35_124_074 }, distance: 0 }
  expect orbit.state_at(4)
    == State { position: Vector { x: -2_000, y: 0 }, velocity: zero, distance: 2_000 }
  expect orbit.next_crossing(0, 1) == Crossing { time: 8, direction: :inward }
}

test "a crossing after the end of time is a failure, and not a wrong date" {
  last = Int.max_value()
  orbit = Orbit(Elements {
    semi_major_axis: 100,
    eccentricity: 900_000_000,
    period: 8,
    periapsis_time: last,
  })

  expect orbit.next_crossing(10, last - 1) == Crossing { time: last, direction: :inward }
  expect orbit.next_crossing(10, last) fails EndOfTime {}
  expect orbit.next_crossing(1_000, last) is none
  expect orbit.next_crossing(10, Int.min_value())
    == Crossing { time: Int.min_value() + 7, direction: :inward }
}
