# Reviews

## 2027-01-09, of bcf2e4c
One bug. No wrong position, velocity, distance, crossing or refusal was found.

### Bug: a game that uses only lone orbits can't be released
**Input.** Make a new program, and add the package:
```sh
stet new game tool empty
cd game
stet add PATH/TO/orbits studio/orbits
```
Copy README.md's first example (Earth, with no claims of its own) to src/main.stet, and run `stet release`.

**The right answer** is a release. SPEC.md asks for a package that other programs import, and this is README.md's own example. The same steps do give one with the package as it was at ffb22d9, before systems.

**What it did.** `stet release` exits with 1, and builds nothing:
```text
deps/studio.orbits/systems.stet:53: not proved: the prover wasn't run on it, because it assumes a claim that isn't confirmed
...
The release wasn't built.
release: FAILED: the claim at deps/studio.orbits/systems.stet:53 isn't proved.
```
`stet prove` fails too, with or without `--thorough`. `stet run` and `stet build` work, so a studio would find out only when it ships. The example's proof passes with the package at 6debadd, and fails from a7df0e1 on.

These games fail at the same line, and none of them calls `add` or `change`:
- demo/main.stet, and a game that only prints `orbits.degree`.
- One that uses a lone orbit with `claim never panics`, `must only panic explicitly` or a law from laws.stet, as README.md says that it can.
- One that claims `never panics` of a question about a System that it's given, or about a new `System()`.

demo/moon.stet and demo/ship.stet can be released as games. So can the first example once it has a call of `add`, even in a `pub` function that's never used. The package's own `stet release` passes.

### For the owner to decide
- **Should a game be able to save a System?** A record that holds one can't be `Bytes`. The plain way round is to read each body back and add them again in order, but that can fail after a change. Add bodies 1 and 2 round the star, and change 1 to go round 2. On loading, body 1 is refused as `:parent`. README.md doesn't say how to save one.
- **Are `:cycle` and `:carried` wanted?** That's the open question in NOTES.md. Both work as it says. So a ship's burn can be refused because of a probe that goes round it, and the refusal doesn't say which body that is.

### What was tried
These ran through a separate program that adds the package.
- 150,000 lone states and 100,000 turned ones, against a 220-bit model in mpmath. They favored the limits of every range, both ends of the ellipse, the ends of time and angles beside a right angle. Beyond the half unit of rounding, the worst error was 46% of what README.md allows for a lone orbit, and 11% for a turned one.
- 330,000 crossings, against a search of every tick, on periods up to 60. They had ties with every distance that the orbit reaches, and the smallest and largest distances and times.
- 1,500 histories of up to 150 additions and changes, against a plain model. They met every refusal, read bodies back, and checked 210,000 questions against sums of single orbits.
- 14,000 orbits whose top speed is one part in 2^46 to either side of a lone orbit's or a system's limit. Each was accepted or refused rightly.
- A million changes among 1,000 ships took 0.4 s, and among a million ships 0.9 s, including reading them from text.

In a copy of the project, the demos print what README.md shows, and the benchmark is close to its times or faster. test/targets.sh passes, and so do the tests of changes as Wasm and JavaScript. No processor but x86-64 was tried.
