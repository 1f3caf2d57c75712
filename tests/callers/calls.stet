// Each of the package's calls, on a line of its own. slow/each_call.sh makes a game of each line.
import orbits { Elements, Orbit, System }

data Given { elements: Elements, orbit: Orbit, system: System, n: Int, numbers: List<Int> }

fn play(edit games: List<Given>) {
  for edit given in games {
    _ = Orbit(given.elements)                        // Orbit.new
    _ = given.orbit.position_at(given.n)             // Orbit.position_at
    _ = given.orbit.distance_at(given.n)             // Orbit.distance_at
    _ = given.orbit.state_at(given.n)                // Orbit.state_at
    _ = given.orbit.next_crossing(given.n, given.n)  // Orbit.next_crossing

    given.system = System()                         // System.new
    _ = given.system.count()                        // System.count
    _ = given.system.body(given.n)                  // System.body
    _ = given.system.add(given.n, given.orbit)      // System.add
    given.system.change(given.n, 1, given.orbit)    // System.change
    _ = given.system.position_at(given.n, given.n)  // System.position_at
    _ = given.system.distance_at(given.n, given.n)  // System.distance_at
    _ = given.system.state_at(given.n, given.n)     // System.state_at
    _ = given.system.save()                         // System.save
    given.system = System.load(given.numbers)       // System.load
  }
}

// Making an Orbit or a System would be another call, so the list is empty.
fn main() {
  var games = List<Given>()
  play(edit games)
}
