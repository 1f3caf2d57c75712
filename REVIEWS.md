# Reviews

## 2027-01-09, of bcf2e4c
One bug. No wrong position, velocity, distance, crossing or refusal was found.

### Bug: a game that uses only lone orbits can't be released
**Input.** Make a new program, and add the package:
```sh
stet new game tool empty
cd game
stet add PATH/TO/orbits studio/orbits
```
Copy README.md's first example (Earth, with no claims of its own) to src/main.stet, and run `stet release`.

**The right answer** is a release. SPEC.md asks for a package that other programs import, and this is README.md's own example. The same steps do give one with the package as it was at ffb22d9, before systems.

**What it did.** `stet release` exits with 1, and builds nothing:
```text
deps/studio.orbits/systems.stet:53: not proved: the prover wasn't run on it, because it assumes a claim that isn't confirmed
...
The release wasn't built.
release: FAILED: the claim at deps/studio.orbits/systems.stet:53 isn't proved.
```
`stet prove` fails too, with or without `--thorough`. `stet run` and `stet build` work, so a studio would find out only when it ships. The example's proof passes with the package at 6debadd, and fails from a7df0e1 on.

These games fail at the same line, and none of them calls `add` or `change`:
- demo/main.stet, and a game that only prints `orbits.degree`.
- One that uses a lone orbit with `claim never panics`, `must only panic explicitly` or a law from laws.stet, as README.md says that it can.
- One that claims `never panics` of a question about a System that it's given, or about a new `System()`.

demo/moon.stet and demo/ship.stet can be released as games. So can the first example once it has a call of `add`, even in a `pub` function that's never used. The package's own `stet release` passes.

### For the owner to decide
- **Should a game be able to save a System?** A record that holds one can't be `Bytes`. The plain way round is to read each body back and add them again in order, but that can fail after a change. Add bodies 1 and 2 round the star, and change 1 to go round 2. On loading, body 1 is refused as `:parent`. README.md doesn't say how to save one.
- **Are `:cycle` and `:carried` wanted?** That's the open question in NOTES.md. Both work as it says. So a ship's burn can be refused because of a probe that goes round it, and the refusal doesn't say which body that is.

### What was tried
These ran through a separate program that adds the package.
- 150,000 lone states and 100,000 turned ones, against a 220-bit model in mpmath. They favored the limits of every range, both ends of the ellipse, the ends of time and angles beside a right angle. Beyond the half unit of rounding, the worst error was 46% of what README.md allows for a lone orbit, and 11% for a turned one.
- 330,000 crossings, against a search of every tick, on periods up to 60. They had ties with every distance that the orbit reaches, and the smallest and largest distances and times.
- 1,500 histories of up to 150 additions and changes, against a plain model. They met every refusal, read bodies back, and checked 210,000 questions against sums of single orbits.
- 14,000 orbits whose top speed is one part in 2^46 to either side of a lone orbit's or a system's limit. Each was accepted or refused rightly.
- A million changes among 1,000 ships took 0.4 s, and among a million ships 0.9 s, including reading them from text.

In a copy of the project, the demos print what README.md shows, and the benchmark is close to its times or faster. test/targets.sh passes, and so do the tests of changes as Wasm and JavaScript. No processor but x86-64 was tried.

## 2027-01-09, a second review, of 58f7d66
Two more bugs, each of which stops a game's release. Both are narrower than the one above, which is still there. No wrong position, velocity, distance, crossing or refusal was found.

Each input is the src/main.stet of a new game that adds the package, as above.

### Bug: a game with `must terminate` can't ask about a System, or change one
**Input.** demo/ship.stet, with the line `must terminate` at its top. Run `stet release`.

**The right answer** is a release. README.md says that no call runs forever, and `must not panic` is the only `must` line that it says a game can't use. The same line works in a game that only uses lone orbits and `add`.

**What it did.** It exits with 1, and builds nothing:
```text
deps/studio.orbits/changes.stet:138:3: error: may-not-terminate: Can't prove that this loop ends. This is in package `studio/orbits`. Its author needs to fix it. The program has `must terminate`, so a release rejects it.
deps/studio.orbits/src/moons.stet:80:5: error: may-not-terminate: ...
deps/studio.orbits/systems.stet:226:3: error: may-not-terminate: ...
```
demo/moon.stet with that line fails at the last of these, even with `--thorough`, and its `stet prove` fails too. Its `stet check` and `stet build` pass. Giving each of the game's functions `claim terminates`, as tests/callers/never_panics.stet does, proves those claims but doesn't get the release. Removing the `must` line does. `stet add` also tells every game that the package "has 1 loop that may not terminate".

### Bug: a game's claim can't rest on a law about a call that the game doesn't make
**Input.** Run `stet release` on this. It calls `add`, so it doesn't meet the first review's bug.
```stet
import studio/orbits { Elements, Orbit, System, star }

fn range(orbit: Orbit, time: Int) -> Int {
  claim result == orbit.distance_at(time)

  proof orbits.calls_agree(orbit, time)
  orbit.state_at(time).distance
}

fn main() {
  orbit = Orbit(Elements { semi_major_axis: 1_000, eccentricity: 0, period: 40 })
  var system = System()
  _ = system.add(star, orbit)
  Console.print("{range(orbit, 10)}")
}
```
**The right answer** is a release. The claim is just what `calls_agree` says, README.md says that a game's claims can rest on the laws, and `range` is the package's own example, `range_by_state` in tests/callers/own_claims.stet.

**What it did.** It exits with 1, and so does `stet prove --thorough`. The message doesn't say which claim is meant, and isn't the one that README.md gives advice for:
```text
src/main.stet:4: not proved: the prover wasn't run on it, because it assumes a claim that isn't confirmed
```
It passes once the game has a call of `distance_at`, even in a `pub` function that's never used. Two more of own_claims.stet's eleven examples fail in the same way when each is alone in a game that calls `add`. `never_hits_the_star` needs a call of an Orbit's `distance_at`, and `twins_meet` needs one of a System's `state_at`. Without its System, the input also fails with the package at ffb22d9. Not every such claim fails: the same one about `position_at` passes.

### For the owner to decide
- **Should a crossing agree with a System's distance?** README.md says that the two distances "may differ slightly", but a game would often see it. Take the Moon of demo/moon.stet, and the first crossing after time 0 of each of 421 distances, 100 km apart. For 219 of them, the System's distance from its parent is still on the old side at the crossing's tick. So a game that jumps to an alarm and then checks the System finds that nothing has happened. The Moon crosses 380,700 km inward at 969,962, and the System says 380,701 until 8 ticks later. The System's distance also changes sides several times around one crossing.
- **Should README.md give times for JavaScript?** The bits are the same, but a lone `state_at` took about 20 µs there, against 0.1 µs in native code and 0.6 to 1.1 µs in Wasm. So a browser game would spend a whole 60 Hz frame on about 800 orbits.

### What was tried
- Some 60 small games that each use a different part of the package, with and without `must` lines and claims, through `stet release`. README.md's way round the first bug works. A package that wraps this one can be released too, also as a library for C, Python and Wasm, and the Wasm one gives the ticket's first case.
- 240,000 states, crossings, additions, changes and questions, which favored the limits, 2^32 and 2^53. Release, plain, `--min` and development builds, JavaScript and Wasm all printed the same bytes. Releases for aarch64 and RISC-V build, but couldn't be run here.
- 96,000 states at the edges of the sine table's cells and at the solver's knots, on the largest orbits, against a 200-bit model. Beyond the half unit of rounding, the worst error was 37% of what README.md allows.
- 60,000 crossings on periods from 2^24 to 2^56, against the same model. Each was at the true tick, as far as README.md's accuracy allows.
- A System that's built as a constant, one that's asked from several threads, and a frozen copy kept across a change. All gave the same answers as a plain one. A game can't edit an Orbit's elements, forge an Orbit, or import a private module.
- Changing a lone ship costs about what adding one does, among 1,000 or 200,000, in native code, Wasm and JavaScript. Natively, four million ships take 1.1 GB, and moving their planet takes 0.2 s.
