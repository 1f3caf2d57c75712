// A game that asks about a system, but never adds a body.
import orbits { System, star }

fn star_distance(system: System) -> Int {
  claim never panics

  system.distance_at(star, 0)
}

fn main() { Console.print("{star_distance(System())}") }
