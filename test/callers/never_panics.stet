// A game that proves that it can't panic in the package, as README.md tells it to.
import orbits { Elements, Orbit }

pub fn load(elements: Elements) -> Orbit {
  claim never panics

  Orbit(elements)
}

fn main() {
  number = Env.args().size
  _ = load(Elements { semi_major_axis: number, eccentricity: number, period: number })
}
