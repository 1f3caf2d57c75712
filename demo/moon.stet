// The Sun, Earth and the Moon, in kilometers and seconds from noon on 1 January 2000.
import orbits { Angles, Elements, Orbit, System, star }

fn main() {
  earth_orbit = Orbit(Elements {
    semi_major_axis: 149_598_261,
    eccentricity: 16_711_230,
    period: 31_558_150,
    periapsis_time: 216_797,
    velocity_ticks: 3_600,
  })

  moon_orbit = Orbit(Elements {
    semi_major_axis: 384_400,
    eccentricity: 54_900_000,
    period: 2_360_592,
    periapsis_time: -886_992,
    velocity_ticks: 3_600,  // Every orbit in a system needs the same.
  })

  // Angles are in billionths of a degree.
  var system = System()
  earth = system.add(star, earth_orbit, Angles { periapsis_argument: 102_937_681_930 })
  moon = system.add(earth, moon_orbit, Angles {
    inclination: 5_160_000_000,
    ascending_node: 125_080_000_000,
    periapsis_argument: 318_150_000_000,
  })

  time = 20 * 86_400
  position = system.position_at(moon, time, from: earth)
  Console.print("From Earth, the Moon is at ({position.x}, {position.y}, {position.z}) km")
  Console.print("It's {system.distance_at(moon, time)} km from the Sun")
}
