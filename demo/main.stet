// Follows Earth and Halley's comet, in kilometers and seconds from the start of 1970.
import orbits { Elements, Orbit, Vector }

const earth_elements = Elements {
  semi_major_axis: 149_597_871,
  eccentricity: 16_708_600,
  period: 31_558_150,
  periapsis_time: 172_800,
  velocity_ticks: 3_600,
}

const halley_elements = Elements {
  semi_major_axis: 2_667_950_000,
  eccentricity: 967_140_000,
  period: 2_376_918_432,
  periapsis_time: 508_291_200,
  velocity_ticks: 3_600,
}

const columns = 73
const rows = 13

// A character is about twice as tall as it's wide.
const column_km = 75_000_000
const row_km = 2 * column_km

// The marks are equally far apart in time, so they bunch up where the body is slow.
fn print_map(orbit: Orbit) {
  var map = [[' '; columns]; rows]
  Elements { period, periapsis_time, .. } = orbit.elements
  for mark in 0..40 {
    (row, column) = cell_of(orbit.position_at(periapsis_time + period * mark / 40))
    map[row][column] = 'o'
  }

  (row, column) = cell_of(Vector { x: 0, y: 0 })
  map[row][column] = '*'
  for line in map {
    Console.print(line.map(mark => "{mark}").join("").trim_end())
  }
}

fn cell_of(position: Vector) -> (Int, Int) {
  row = rows / 2 - (position.y + row_km / 2).floor_div(row_km)
  (row, columns - 2 + (position.x + column_km / 2).floor_div(column_km))
}

fn print_visits(comet: Orbit, distance: Int) {
  var time = 0
  for _ in 0..4 {
    crossing = comet.next_crossing(distance, after: time) else return
    time = crossing.time
    Console.print("  {Moment.from_seconds(time)} {crossing.direction}")
  }
}

fn print_state(label: Str, orbit: Orbit, time: Int) {
  state = orbit.state_at(time)
  (position, velocity) = (state.position, state.velocity)
  Console.print("{label}: ({position.x}, {position.y}) km, at ({velocity.x}, {velocity.y}) km/h")
}

fn main() {
  (earth, halley) = (Orbit(earth_elements), Orbit(halley_elements))

  Console.print("Halley's comet and the Sun, with a mark about every two years:")
  print_map(halley)

  Console.print("It crosses Earth's distance from the Sun at:")
  print_visits(halley, earth.elements.semi_major_axis)

  print_state("Earth in 1970", earth, 0)
  print_state("A billion orbits later", earth, 1_000_000_000 * earth.elements.period)
}
