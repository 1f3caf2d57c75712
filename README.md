# orbits
This package tells a space game where its planets, moons and ships are at any date. It solves Kepler's equation in whole numbers, so every machine gets identical positions. Nothing is stepped forward, so nothing drifts, and a date a billion years off costs the same as tomorrow. You can use a lone `Orbit` in a plane, or a `System` with tilted orbits, moons and ships that change orbit, which you can save and load.

**It's proved** that no call panics or runs forever, that whole periods repeat exactly, and that no crossing of a distance is skipped. It's also proved that a system's answers add up exactly, that a refusal changes nothing, and that every save loads as the same system.

**It's only tested** that the answers are close to the true ones, that the bits are the same on every machine, and that the calls are fast. [What's proved](#whats-proved) and [What's only tested](#whats-only-tested) give the details.

## A first orbit
Make a game with `stet new game tool empty`, and in its folder add this package with `stet add PATH/TO/orbits studio/orbits`. Put this in src/main.stet, and run it with `stet run`:

```stet
import studio/orbits { Elements, Orbit }

fn main() {
  // The units are yours to choose. These are meters and milliseconds.
  earth = Orbit(Elements {
    semi_major_axis: 149_597_870_700,
    eccentricity: 16_708_600,  // In billionths, so this is 0.0167086.
    period: 31_558_149_764,
    velocity_ticks: 1_000,  // Velocities are per 1,000 ticks, so they're in m/s.
  })

  state = earth.state_at(1_000_000 * earth.elements.period)
  Console.print("{state.position.x} m, {state.velocity.y} m/s")

  if earth.next_crossing(150_000_000_000, after: 0) is some(crossing) {
    Console.print("{crossing.direction} on day {crossing.time / 86_400_000}")
  }
}
```
```text
147098299718 m, 30287 m/s
outward on day 99
```

A lone orbit's answers are in its own plane. The star is at the origin, the closest point is on the positive x axis, and the body goes counterclockwise. A time is any Int, counted in ticks, and you choose how long a tick is.

| Call | What it gives |
|-|-|
| `Orbit(elements)` | An orbit, or the failure `Unsupported` |
| `position_at(time)` | `x` and `y` |
| `distance_at(time)` | The distance from the origin |
| `state_at(time)` | `position`, `velocity` and `distance` together |
| `next_crossing(distance, after)` | The first later tick at which the body has changed sides of that distance, and whether it went `inward` or `outward`. It's none if that never happens, and fails with `EndOfTime` if the tick won't fit in an Int |

demo/main.stet draws Halley's comet and finds its next visit. Build it with `stet build demo/main.stet -o tmp/demo`, and run `tmp/demo`.

Crossings are judged at whole ticks, by the rounded distance, so finer units of length and time sharpen them. Measured in kilometers, a geostationary satellite with eccentricity 0.0002 crosses 812 seconds late.

## Supported orbits
| Element | Range | Otherwise |
|-|-|-|
| `semi_major_axis` | 1 to 2^62 | `:size` |
| `eccentricity` | 0 to 999,999,999 billionths, so no parabolas or hyperbolas | `:eccentricity` |
| `period` | 1 to 2^56 ticks, which is 2 million years of milliseconds | `:period` |
| `periapsis_time`, when the body is closest | Any Int, and 0 by default | |
| `velocity_ticks` | At least 1, which is the default | `:velocity_ticks` |
| The top speed that follows from these | At most 2^62 units per `velocity_ticks` | `:speed` |

Rounding may also refuse a top speed that's within one part in 2^46 of its limit, or accept one that's up to a unit over.

## Systems
A system begins with its star, which is body 0. Each body that's added goes round an earlier one, and gets the next number. There's no limit on how many. This is demo/moon.stet, which `stet run demo/moon.stet` runs:

```stet
// The Sun, Earth and the Moon, in kilometers and seconds from noon on 1 January 2000.
import studio/orbits { Angles, Elements, Orbit, System, star }

fn main() {
  earth_orbit = Orbit(Elements {
    semi_major_axis: 149_598_261,
    eccentricity: 16_711_230,
    period: 31_558_150,
    periapsis_time: 216_797,
    velocity_ticks: 3_600,
  })

  moon_orbit = Orbit(Elements {
    semi_major_axis: 384_400,
    eccentricity: 54_900_000,
    period: 2_360_592,
    periapsis_time: -886_992,
    velocity_ticks: 3_600,  // Every orbit in a system needs the same.
  })

  // Angles are in billionths of a degree.
  var system = System()
  earth = system.add(star, earth_orbit, Angles { periapsis_argument: 102_937_681_930 })
  moon = system.add(earth, moon_orbit, Angles {
    inclination: 5_160_000_000,
    ascending_node: 125_080_000_000,
    periapsis_argument: 318_150_000_000,
  })

  time = 20 * 86_400
  position = system.position_at(moon, time, from: earth)
  Console.print("From Earth, the Moon is at ({position.x}, {position.y}, {position.z}) km")
  Console.print("It's {system.distance_at(moon, time)} km from the Sun")
}
```
```text
From Earth, the Moon is at (-217512, 297379, 640) km
It's 147581146 km from the Sun
```

The flat orbit is turned about z by `periapsis_argument`, then about x by `inclination`, and then about z by `ascending_node`. A quarter turn about z takes +x to +y, and one about x takes +y to +z. All bodies share these axes, so a moon doesn't inherit its planet's tilt. An angle is any Int, in billionths of a degree, and 0 by default. `90 * orbits.degree` is a right angle.

| Call | What it gives |
|-|-|
| `System()` | A system with only its star |
| `add(parent, orbit, angles)` | The new body's number, or the failure `Refused`. The angles may be left out |
| `change(number, parent, orbit, angles)` | Nothing, or the failure `ChangeRefused`. See "Changing a body" below |
| `save()`, `System.load(numbers)` | The system as whole numbers, and back again. See "Saving and loading" below |
| `count()` | How many bodies there are, including the star |
| `body(number)` | Its `parent`, `orbit` and `angles` as they were last given, or none for the star |
| `position_at(body, time, from)` | `x`, `y` and `z`, as seen from the body `from`, which is the star by default |
| `distance_at(body, time, from)` | That position's length, to the nearest unit. It can differ from the orbit's own distance, which crossings use. See "Crossings in a system" below |
| `state_at(body, time, from)` | `position`, `velocity` and `distance` together |

The last four fail with `NoSuchBody` for a number that's no body's. A question solves each orbit between its two bodies, so at most 16, and each costs about one and a half times a lone orbit's `state_at`.

A refused body changes nothing and uses no number. The refusal names the first of these that applies:

| `Refused` | When |
|-|-|
| `:parent` | There's no such body |
| `:depth` | It would be over 8 levels below the star. A planet is level 1 |
| `:velocity_ticks` | Its orbit's differ from those of body 1 |
| `:size` | Its semi-major axis and its ancestors' add up to over 2^60 |
| `:speed` | Its top speed and its ancestors' add up to over 2^60. Rounding may blur this by one part in 2^46 |

## Crossings in a system
**A crossing agrees with the orbit's own distance, and not with the system's.** The system's is the length of a rounded position. At a crossing's tick it's often still on the old side, and it may change sides several times nearby. So if you jump to an alarm and ask the system, it can seem that nothing has happened. Ask the body's orbit instead, which gives its distance from its parent. Here the Moon comes within 380,700 km of Earth, which is body 0 this time:

```stet
import studio/orbits { Angles, Elements, Orbit, System, star }

fn main() {
  orbit = Orbit(Elements {
    semi_major_axis: 384_400,
    eccentricity: 54_900_000,
    period: 2_360_592,
    periapsis_time: -886_992,
  })

  var system = System()
  moon = system.add(star, orbit, Angles {
    inclination: 5_160_000_000,
    ascending_node: 125_080_000_000,
    periapsis_argument: 318_150_000_000,
  })

  body = system.body(moon) else return
  alarm = body.orbit.next_crossing(380_700, after: 0) else return
  Console.print("It crosses {alarm.direction} at {alarm.time}")
  Console.print("A tick before, its orbit says {body.orbit.distance_at(alarm.time - 1)}")
  Console.print("Its orbit says {body.orbit.distance_at(alarm.time)}")  // Check this one.
  Console.print("The system says {system.distance_at(moon, alarm.time, from: body.parent)}")
}
```
```text
It crosses inward at 969962
A tick before, its orbit says 380701
Its orbit says 380700
The system says 380701
```

At any one time, the orbit's distance and the system's distance from the parent are at most 1 unit apart if the semi-major axis is up to 2^54, and at most 3 beyond that. A slow body can take many ticks to cover a unit.

## Changing a body
`change` gives a body a new parent, orbit and angles, which are 0 if they're left out. The parent may be the same one or another, even one that was added later. The body keeps its number, and whatever goes round it goes with it, each on its own orbit as before. A change holds for every date, past ones too. It can't alter the system's velocity ticks, even if body 1 is the only body that was added. This is demo/ship.stet:

```stet
// A ship flies from Earth to Mars with a probe beside it, in kilometers and seconds.
import studio/orbits { Angles, Elements, Orbit, System, degree, star }

const arrival = 22_362_000

fn circle(radius: Int, period: Int) -> Orbit {
  Orbit(Elements { semi_major_axis: radius, eccentricity: 0, period })
}

fn main() {
  var system = System()
  earth = system.add(star, circle(149_600_000, 31_558_000))
  ship = system.add(earth, circle(6_800, 5_580))
  probe = system.add(ship, circle(2, 600))
  head_start = Angles { periapsis_argument: 44_369_977_255 }
  mars = system.add(star, circle(227_900_000, 59_355_000), head_start)
  Console.print("Parked: {system.distance_at(ship, 0, from: earth)} km from Earth")

  transfer = Elements {
    semi_major_axis: 188_750_000,
    eccentricity: 207_417_219,
    period: 2 * arrival,
  }

  system.change(ship, star, Orbit(transfer))
  Console.print("Halfway: {system.distance_at(ship, arrival / 2, from: mars)} km from Mars")

  system.change(ship, mars, circle(3_800, 7_110), Angles { inclination: 90 * degree })
  Console.print("Arrived: {system.distance_at(ship, arrival, from: mars)} km from Mars")
  Console.print("The probe is still {system.distance_at(probe, arrival, from: ship)} km away")
}
```
```text
Parked: 6800 km from Earth
Halfway: 31443626 km from Mars
Arrived: 3800 km from Mars
The probe is still 2 km away
```

Changing a lone ship costs about what adding one does, however many bodies there are. Otherwise the cost grows with the number of bodies that go with it.

A refused change changes nothing. The refusal names the first of these that applies:

| `ChangeRefused` | When |
|-|-|
| `:number` | The number is the star's, or no body's |
| `:cycle` | The new parent is the body itself, or goes with it |
| `:place(reason)` | Adding the body in its new place would be `Refused` for that reason. Its old orbit doesn't count towards size or speed, and velocity ticks are compared with those that body 1 had before the change |
| `:carried(reason)` | A body that goes with it would be past the limit on `:depth`, `:size` or `:speed`. If several limits would be passed, the first of those is named |

## Saving and loading
`save` gives a system as a list of whole numbers, and `System.load` makes it again, whatever changes it has had. Don't add the bodies again one by one, since `add` refuses a parent that isn't there yet. This is demo/save.stet:

```stet
// Saves a game after its ship has moved to a planet that was added later, and loads it again.
import studio/orbits { Elements, Orbit, System, star }

fn main() {
  parking = Orbit(Elements { semi_major_axis: 1_000, eccentricity: 0, period: 40 })
  year = Orbit(Elements { semi_major_axis: 1_000_000, eccentricity: 0, period: 400 })
  var system = System()
  ship = system.add(star, parking)
  planet = system.add(star, year)
  system.change(ship, planet, parking)

  numbers = system.save()  // This is a List<Int>, to keep with the rest of your game.
  Console.print("Saved: {numbers}")

  loaded = System.load(numbers)
  Console.print("Before: {system.distance_at(ship, 10)} from the star")
  Console.print("Loaded: {loaded.distance_at(ship, 10)} from the star")
}
```
```text
Saved: [3, 2, 1000, 0, 40, 0, 1, 0, 0, 0, 0, 1000000, 0, 400, 0, 1, 0, 0, 0]
Before: 1000157 from the star
Loaded: 1000157 from the star
```

The loaded system has the same count, numbers and answers, reads back the same, and accepts and refuses the same additions and changes. The work grows in step with the number of bodies.

The first number is the count. Each body but the star then has nine: `parent`, `semi_major_axis`, `eccentricity`, `period`, `periapsis_time`, `velocity_ticks`, `inclination`, `ascending_node` and `periapsis_argument`. There's no checksum, so a damaged save loads if it still describes a system.

| `InvalidSave` | When |
|-|-|
| `:length` | There aren't as many numbers as the count calls for |
| `:body(number)` | That body's orbit is unsupported, or it doesn't fit where the save puts it |

## Accuracy
Answers are rounded to whole units, which costs up to half of one. With semi-major axis a, at distance r, the arithmetic adds at most:
- a / 2^57 × √(a / r) to a coordinate or a distance. For Earth that's about a micrometer.
- top speed / 2^56 × (a / r)^1.5 to each part of a velocity.

In a system, a body's position and velocity from its parent are also rounded just once, and the arithmetic adds at most four times those amounts. With all angles 0, they're exactly the lone orbit's. Every other position or velocity is an exact sum and difference of those, so the errors of the orbits between the two bodies add up.

## Speed
**JavaScript is over a hundred times slower than native code, so build a browser game as Wasm.** The bits are the same in all three. A whole frame at 60 Hz has time for about 1,200 lone states in JavaScript, and about 60,000 in Wasm.

| Call | Native | Wasm | JavaScript |
|-|-|-|-|
| `Orbit(elements)` | 430 ns | 930 ns | 130 µs |
| An orbit's `position_at` or `distance_at` | 100 ns | 240 ns | 11 µs |
| An orbit's `state_at` | 110 ns | 280 ns | 14 µs |
| `next_crossing` | 370 ns | 820 ns | 32 µs |
| A system's `state_at`, across one orbit | 170 ns | 430 ns | 17 µs |
| A system's `state_at`, across 16 orbits | 2.3 µs | 5.8 µs | 250 µs |
| `add`, or `change` of a lone ship | 80 ns | 190 ns | 10 µs |

These are rough times from bench/main.stet on an AMD EPYC, with Wasm and JavaScript in Node 22. They hardly depend on the ellipse's shape, though a circle is faster. To measure your own machine, build that file with `stet build`, adding `--target wasm32-wasip1` for Wasm or `--js DIR` for JavaScript.

## How it works
A time is reduced to its place in the period, and then to a binary angle with 63 bits to a turn. A table gives a first guess at the solution. Newton steps improve it inside a bracket that shrinks with every guess, and a step that would leave the bracket is replaced by halving. One step is usually enough. After eight, only halving is used, which fixes the limit on the work. Numbers have 62 bits after the point and products have 128 bits. The package has no floats, even in making the tables. Stet's own whole-number square root starts from one, but its answer is exact.

## What's proved
These rules hold for every input. The next section says where each proof stops.

**Every call is safe.** No call panics or runs forever, whatever Ints it's given. Asking for a position, a distance, a state or a crossing never allocates. The solver tries at most 71 guesses, the search for a crossing tries at most 59 ticks, and a system's question solves at most 16 orbits.

**An orbit never drifts.** One that was accepted has a position, a velocity and a distance at every date, and `state_at` agrees with the separate calls. Times that are a whole number of periods apart give exactly the same answers. No call changes an Orbit, so earlier questions can't matter. The way back is the exact mirror image of the way out. The body is never closer than at `periapsis_time`, and even after rounding, its distance never falls on the way out.

**No crossing is skipped.** `next_crossing` gives the first later tick at which the body changes sides by `distance_at`, with the right direction, and that tick is at most a period later. It gives none only if the body is on the same side at every date. It fails with `EndOfTime` only within a period of the largest Int, when no crossing is left before it.

**The solver always finishes.** The eccentricity and the time's angle are turned into binary to within the last bit. The answer meets the package's own form of Kepler's equation to within 2^-62 of a turn, or else is within one last bit of its solution. No guess leaves the bracket, and a step that would is replaced by the midpoint.

**Refusals follow the tables.** An orbit, an addition or a change is refused exactly when a reason in its table applies, and the first such reason is named. A system is judged as it then is, and a refusal changes nothing. Rounding blurs a lone orbit's limit on speed: a top speed of up to 2^62 - 2^16 is accepted, and one over 2^62 + 1 is refused. That's by the textbook's formula, with pi to 18 decimal places.

**A system's answers fit together,** after any additions and changes. A question fails only for a number that's no body's. The three questions agree, and the distance is the position's length to the nearest unit. A seen from B, plus B seen from C, is exactly A seen from C, in position and velocity. Seen from its parent, a body has exactly the same state after any whole number of its periods, or with angles that are whole turns apart. With all angles 0, it has exactly its lone orbit's position and velocity, with z 0.

**Adding or changing a body disturbs nothing else.** The body reads back as it was given, and every other body reads back as before. An added body gets the next number, and changes no answer about the others. A change keeps the count, and alters no answer between two bodies that both stay behind, or that both go with the changed body. Seen from its parent, a changed body has exactly the state of one that was added with that orbit and those angles.

**Every save loads.** A save has the numbers listed above. The loaded system has the same count and the same bodies, gives the same answers, and has the same reason, or none, to refuse any addition or change. A list of numbers that's no system's save is refused.

`stet prove` lists one assumption: that `sqrt_of_ratio` returns where a claim on every Orbit calls it. `Orbit.new` makes the same two calls, and is proved to end without a panic.

The rules are the claims in the .stet files beside this page and in src/kepler.stet. specs/ defines their terms, and proofs/ and src/proofs/ give the reasons.

## What's only tested
**Accuracy.** No proof shows that a position, a velocity or a distance is close to the true one. The bounds above are tested against a slow 90-bit model, on generated orbits and angles and at the limits of every range. Those tests cover the formulas that turn the solver's answer into a state, that the body goes counterclockwise, and the order and direction of the three turns. The gap between an orbit's distance and a system's is tested on the same kinds of orbit.

**The solver's mathematics.** It's only tested that the package's form of Kepler's equation is right, with its sine and its pi, and that the steps are Newton's and are good ones. The tables of sines and of first guesses aren't proved right. The build checks each entry for just what the proofs need.

**Some details of refusals.** A system's limit on speed is proved for the top speeds as the package works them out, and it's only tested that their sum is within one part in 2^46 of the true one. Which reason a damaged save is given is only tested, and so are the words of each failure's message.

**The same bits everywhere.** Tests pin hashes of the answers at the limits, for 3,000 orbits of every size, shape and period, and for 100 systems. test/targets.sh runs them as optimized native code, Wasm and JavaScript. No processor but x86-64 has been tried.

**What changes and saves cost.** One test has 200,000 ships burn within its time limit, and another saves and loads as many. bench/main.stet times a change beside an addition.

**That a game can be released,** whichever calls it makes. slow/each_call.sh releases games that make just one call each. test/releases.sh releases every example on this page, and checks that it prints what's shown.

## Proofs in your own game
- To prove that your own function can't panic in this package, give it `claim never panics`.
- You can use `must terminate` and `must only panic explicitly`, but not `must not panic`. Stet 55 refuses that one, and names overflow checks that only the package's claims rule out.
- Your own claims can rest on the laws in laws.stet, and on the claims of `next_crossing`, `add`, `change`, `save` and `load`, whether or not your code makes those calls. If Stet says that a call isn't known to return, have your function make each call that the law compares.

tests/callers/own_claims.stet has an example for each law.
