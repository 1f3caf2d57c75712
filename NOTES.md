# Notes

## Open questions about the spec
- **Should an orbit have an orientation?** The spec gives only size, shape and period, so answers are in the orbit's own plane, and the game turns or tilts them.
- **Which orbits are unsupported?** Taken to be those that aren't ellipses, and those whose numbers the fixed point can't carry. README.md lists them.
- **Does touching a distance cross it?** A body at exactly that distance counts as within it. So grazing it at the closest point is reported, and reaching it at the farthest point isn't.

## Rules that must always hold
1. After any whole number of periods, a body has exactly the same position and velocity.
2. An answer depends only on the orbit and the time, and never on earlier questions or on the machine.
3. A body is where Kepler's equation puts it, at every date, however stretched its orbit is.
4. No question takes more than a fixed amount of work, and the solver never stops short of an answer. A Newton step that leaves the bracket is replaced by halving.
5. An unsupported orbit is refused when it's made, and an orbit that was accepted has a position at every date.
6. The next crossing is in the future, agrees with the distances that the game sees, and skips no earlier one.

## Other rules
- Crossings are judged at whole ticks, by the rounded distance. The closest point always falls on a tick, so no close pass is missed. With an odd period the farthest point falls between two ticks, and a distance that's only exceeded between them isn't crossed.
- A crossing at exactly `after` isn't the next one, so passing a crossing's time back in gives the one that follows.
- A negative distance is never crossed.
- The way back is the exact mirror image of the way out.
- `distance_at` is rounded from the true distance, so it can differ by about a unit from the length of the rounded position. A closest point under half a unit rounds to the origin.
- If several elements are out of range, the refusal names the first in README.md's table.
