# Notes

## Open questions about the spec
None.

## Rules that must always hold
1. After any whole number of its periods, a body has exactly the same position, velocity and distance. In a system, that's as seen from its parent, and angles that are whole turns apart give exactly the same answers too.
2. An answer depends only on the orbits, their angles and the time, and never on earlier questions or on the machine. So seen from its parent, a changed body has exactly the state of one that was added with that orbit and those angles.
3. A body is where Kepler's equation puts it, at every date, however stretched its orbit is. In a system, each part of its position and velocity from its parent is within half a unit of the truth, plus four times what a lone orbit's arithmetic may add. With all angles 0, they're exactly the lone orbit's, with z 0.
4. No question allocates or takes more than a fixed amount of work, however many bodies there are. The solver never stops short of an answer, and a Newton step that leaves the bracket is replaced by halving.
5. An unsupported orbit is refused when it's made, and one that was accepted has a position at every date. In a system, every body has a position, a velocity and a distance from every other at every date.
6. The next crossing is in the future, agrees with the orbit's own distance, and skips no earlier one. A system's distance from the parent needn't agree with it.
7. A system's answers agree with each other. Its three questions give the same numbers, and a distance is the position's length, rounded to the nearest unit. A seen from B, plus B seen from C, is exactly A seen from C, in position and velocity.
8. An addition or a change is judged by the system as it then is, and a refused one changes nothing and uses no number. No change may make a body go round itself or round one that goes with it, or take one that goes with it past the limit on depth, size or speed.
9. An addition or a change alters no answer between two bodies, unless one of them is the new or changed body or goes with it. What goes with a changed body keeps its own parent, orbit and angles.
10. Changing a body that nothing goes round costs about what adding one does, however many bodies there are.
11. Every system can be saved and loaded, and then gives exactly the same answers, reads back the same, and accepts and refuses the same additions and changes. The work grows in step with the number of bodies.
12. A game can be released whichever of the package's calls it makes, with or without `must terminate`. Its claims can rest on any law, even one about a call that it doesn't make.

## Other rules
- The closest point always falls on a tick, so no close pass is missed. With an odd period the farthest point falls between two ticks, and a distance that's only exceeded between them isn't crossed.
- A body at exactly a distance counts as within it. So grazing it at the closest point is a crossing, and reaching it at the farthest point isn't. A negative distance is never crossed.
- An orbit's own `distance_at` is rounded from the true distance, so it can differ by about a unit from the length of the rounded position, or by a few in the very largest orbits. A closest point under half a unit rounds to the origin.
- If neither number in a question is a body's, the failure names the one that was asked about, and not the one that it's seen from.
- If several bodies of a damaged save don't fit together, the refusal names the one that loading had reached, which may not be the damaged one.
