// Each of the package's calls, on a line of its own that ends with a comment naming it.
// slow/each_call.sh makes a game of each, by leaving out the other lines that are marked like that.
import orbits { Elements, Orbit, System }

data Given { elements: Elements, orbit: Orbit, system: System, n: Int, numbers: List<Int> }

fn play(edit games: List<Given>) {
  for edit given in games {
    _ = Orbit(given.elements)                        // Call: Orbit.new
    _ = given.orbit.position_at(given.n)             // Call: Orbit.position_at
    _ = given.orbit.distance_at(given.n)             // Call: Orbit.distance_at
    _ = given.orbit.state_at(given.n)                // Call: Orbit.state_at
    _ = given.orbit.next_crossing(given.n, given.n)  // Call: Orbit.next_crossing

    given.system = System()                         // Call: System.new
    _ = given.system.count()                        // Call: System.count
    _ = given.system.body(given.n)                  // Call: System.body
    _ = given.system.add(given.n, given.orbit)      // Call: System.add
    given.system.change(given.n, 1, given.orbit)    // Call: System.change
    _ = given.system.position_at(given.n, given.n)  // Call: System.position_at
    _ = given.system.distance_at(given.n, given.n)  // Call: System.distance_at
    _ = given.system.state_at(given.n, given.n)     // Call: System.state_at
    _ = given.system.save()                         // Call: System.save
    given.system = System.load(given.numbers)       // Call: System.load
  }
}

// Making an Orbit or a System would be another call, so the list is empty.
fn main() {
  var games = List<Given>()
  play(edit games)
}
