// A game that makes none of the package's calls.
import orbits

fn main() { Console.print("{orbits.degree}") }
