# Notes

## Open questions about the spec
- **Should an orbit have an orientation?** The spec gives only size, shape and period, so answers are in the orbit's own plane, and the game turns or tilts them.
- **Which orbits are unsupported?** Taken to be those that aren't ellipses, and those whose numbers the fixed point can't carry. README.md lists them.
- **Does touching a distance cross it?** A body at exactly that distance counts as within it. So grazing it at the closest point is reported, and reaching it at the farthest point isn't.
- **Should a crossing follow the rounded distance, or the true one?** It follows the rounded one, so it comes when the true distance passes half a unit more than was asked for. With coarse units and a nearly round orbit, that can be many ticks off: 812 seconds for a geostationary satellite with eccentricity 0.0002, measured in kilometers. The true one would sometimes disagree with `distance_at`.
- **Should a crossing between two ticks be reported?** It isn't, which matters for a short, odd period. With size 1,000,000, eccentricity 0.5 and period 3, the body reaches 1,500,000 between ticks, but is never said to cross 1,450,000.
- **Does a game need `must not panic`?** Stet 55 refuses it, and README.md gives the claim to use instead. Allowing it would mean reworking about 27 checks so that Stet can prove them without the package's lemmas.

## Rules that must always hold
1. After any whole number of periods, a body has exactly the same position and velocity.
2. An answer depends only on the orbit and the time, and never on earlier questions or on the machine.
3. A body is where Kepler's equation puts it, at every date, however stretched its orbit is.
4. No question takes more than a fixed amount of work, and the solver never stops short of an answer. A Newton step that leaves the bracket is replaced by halving.
5. An unsupported orbit is refused when it's made, and an orbit that was accepted has a position at every date.
6. The next crossing is in the future, agrees with the distances that the game sees, and skips no earlier one.

## Other rules
- Crossings are judged at whole ticks, by the rounded distance. The closest point always falls on a tick, so no close pass is missed. With an odd period the farthest point falls between two ticks, and a distance that's only exceeded between them isn't crossed.
- A crossing at exactly `after` isn't the next one, so passing a crossing's time back in gives the one that follows.
- A negative distance is never crossed.
- The way back is the exact mirror image of the way out.
- `distance_at` is rounded from the true distance, so it can differ by about a unit from the length of the rounded position, or by a few in the very largest orbits. A closest point under half a unit rounds to the origin.
- If several elements are out of range, the refusal names the first in README.md's table.
