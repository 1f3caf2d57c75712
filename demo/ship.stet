// A ship flies from Earth to Mars with a probe beside it, in kilometers and seconds.
import orbits { Angles, Elements, Orbit, System, degree, star }

const arrival = 22_362_000

fn circle(radius: Int, period: Int) -> Orbit {
  Orbit(Elements { semi_major_axis: radius, eccentricity: 0, period })
}

fn main() {
  var system = System()
  earth = system.add(star, circle(149_600_000, 31_558_000))
  ship = system.add(earth, circle(6_800, 5_580))
  probe = system.add(ship, circle(2, 600))
  head_start = Angles { periapsis_argument: 44_369_977_255 }
  mars = system.add(star, circle(227_900_000, 59_355_000), head_start)
  Console.print("Parked: {system.distance_at(ship, 0, from: earth)} km from Earth")

  transfer = Elements {
    semi_major_axis: 188_750_000,
    eccentricity: 207_417_219,
    period: 2 * arrival,
  }

  system.change(ship, star, Orbit(transfer))
  Console.print("Halfway: {system.distance_at(ship, arrival / 2, from: mars)} km from Mars")

  system.change(ship, mars, circle(3_800, 7_110), Angles { inclination: 90 * degree })
  Console.print("Arrived: {system.distance_at(ship, arrival, from: mars)} km from Mars")
  Console.print("The probe is still {system.distance_at(probe, arrival, from: ship)} km away")
}
