// Saves a game after its ship has moved to a planet that was added later, and loads it again.
import orbits { Elements, Orbit, System, star }

fn main() {
  parking = Orbit(Elements { semi_major_axis: 1_000, eccentricity: 0, period: 40 })
  year = Orbit(Elements { semi_major_axis: 1_000_000, eccentricity: 0, period: 400 })
  var system = System()
  ship = system.add(star, parking)
  planet = system.add(star, year)
  system.change(ship, planet, parking)

  numbers = system.save()  // This is a List<Int>, to keep with the rest of your game.
  Console.print("Saved: {numbers}")

  loaded = System.load(numbers)
  Console.print("Before: {system.distance_at(ship, 10)} from the star")
  Console.print("Loaded: {loaded.distance_at(ship, 10)} from the star")
}
