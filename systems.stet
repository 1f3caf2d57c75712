// A star with its planets and their moons, each on an orbit that's turned in space.

part of orbits

// The number of the body that every system begins with.
pub const star = 0

// One degree, in the billionths that Angles uses.
pub const degree = orientation.degree

// How many levels below the star a body may be. A planet is at level 1.
pub const max_levels = 8

// The most that a body's semi-major axis and its ancestors' may add up to. Two bodies can be four
// times this far apart, and that has to fit in an Int.
pub const max_total_size = 1 << 60

// The most that a body's top speed and its ancestors' may add up to.
pub const max_total_speed = 1 << 60

// How a flat orbit is turned, in billionths of a degree: about z by `periapsis_argument`, then
// about x by `inclination`, and then about z by `ascending_node`. All bodies share the same axes.
pub data Angles { inclination: Int = 0, ascending_node: Int = 0, periapsis_argument: Int = 0 }

// What a caller said about a body when it was added, or last changed.
pub data Body { parent: Int, orbit: Orbit, angles: Angles }

// Why a body wasn't added.
pub type Refused = parent | depth | velocity_ticks | size | speed

Refused is Shown {
  fn text(self) -> Text {
    match self {
      :parent => "a body's parent must already be in the system"
      :depth => "a body must be at most 8 levels below the star"
      :velocity_ticks => "a body's velocity_ticks must be the same as body 1's"
      :size => "a body's semi-major axis and its ancestors' must add up to at most 2^60"
      :speed => "a body's top speed and its ancestors' must add up to at most 2^60"
    }
  }
}

pub data NoSuchBody { number: Int }

NoSuchBody is Shown {
  fn text(self) -> Text { "the system has no body {@number}" }
}

// The star has no entry, so body n is at index n - 1.
pub type System { satellites: List<Satellite>, moons: Moons }
  claim every satellite in @satellites {
    0 <= satellite.body.parent <= @satellites.size
      and satellite.is_below(totals_in(@satellites, satellite.body.parent))
  }
  claim have_same_velocity_ticks(@satellites)
  claim @moons.count() == @satellites.size + 1
  claim every index, satellite in @satellites {
    @moons.parent_of(index + 1) == satellite.body.parent
  }

// A system that has only its star.
pub fn System.new() -> System {
  claim result.count() == 1

  System { satellites: [], moons: Moons() }
}

// How many bodies there are, including the star.
pub fn System.count(self) -> Int { @satellites.size + 1 }

// What a body was last given, or none for the star.
pub fn System.body(self, number: Int) -> Body? fails NoSuchBody {
  claim succeeds == (0 <= number < @count())
  claim if succeeds { (result is none) == (number == 0) }
  claim if succeeds and result is some(given) { @holds(number, given) }
  claim never panics

  if not @has(number) { fail NoSuchBody { number } }
  if number == star { none } else { @satellites[number - 1].body }
}

// Adds a body that goes round `parent`, and returns its number.
pub fn System.add(edit self, parent: Int, orbit: Orbit, angles: Angles = Angles {}) -> Int
    fails Refused {
  claim match (old self).first_refusal(parent, orbit) {
    some(first) => fails reason and reason == first
    none => succeeds
  }

  claim if fails { identical(self, old self) }
  claim if succeeds { result == (old self).count() and @count() == result + 1 }
  claim if succeeds { @holds(result, Body { parent, orbit, angles }) }

  claim @extends(old self)
  claim never panics
  claim terminates

  @satellites.push(@satellite_for(parent, orbit, angles))
  @moons.add(parent)
  @satellites.size
}

// A body's position, velocity and distance at a time, as seen from another.
pub fn System.state_at(self, body: Int, time: Int, from: Int = star) -> State3 fails NoSuchBody {
  claim succeeds == (0 <= body < @count() and 0 <= from < @count())
  claim if succeeds { result.position.has_nearest_length(result.distance) }
  claim never panics
  claim never allocates
  claim terminates

  Motion { position, velocity } = @motion_at(body, time, from)
  State3 { position, velocity, distance: position.length() }
}

// Where a body is at a time, as seen from another.
pub fn System.position_at(self, body: Int, time: Int, from: Int = star) -> Vector3
    fails NoSuchBody {
  claim succeeds == (0 <= body < @count() and 0 <= from < @count())
  claim never panics
  claim never allocates
  claim terminates

  @motion_at(body, time, from).position
}

// The length of that position, rounded to the nearest unit.
pub fn System.distance_at(self, body: Int, time: Int, from: Int = star) -> Int fails NoSuchBody {
  claim succeeds == (0 <= body < @count() and 0 <= from < @count())
  claim never panics
  claim never allocates
  claim terminates

  @position_at(body, time, from).length()
}
