# Notes

## Open questions about the spec
None.

## Rules that must always hold
1. After any whole number of its periods, a body has exactly the same position, velocity and distance. In a system, that's as seen from its parent.
2. An answer depends only on the orbits, their angles and the time, and never on earlier questions or on the machine.
3. A body is where Kepler's equation puts it, at every date, however stretched its orbit is.
4. No question takes more than a fixed amount of work, and the solver never stops short of an answer. A Newton step that leaves the bracket is replaced by halving.
5. An unsupported orbit is refused when it's made, and an orbit that was accepted has a position at every date.
6. The next crossing is in the future, agrees with the orbit's own distance, and skips no earlier one. A system's distance from the parent needn't agree with it.
7. In an accepted system, every body has a position, a velocity and a distance from every other at every date. The three questions agree, allocate nothing, and have a limit on their work that doesn't depend on the number of bodies. That's so after any changes too.
8. A seen from B, plus B seen from C, is exactly A seen from C, in position and velocity.
9. Adding a body changes no answer about the others. A refused body changes nothing and uses no number.
10. Seen from its parent, each part of a body's position and velocity is within half a unit of the truth, plus four times what a lone orbit's arithmetic may add. With all angles 0, they're exactly the lone orbit's, with z 0.
11. Angles that are whole turns apart give exactly the same answers.
12. A distance in a system is the position's length, rounded to the nearest unit.
13. Seen from its new parent, a changed body has exactly the state of a body that was added with that orbit and those angles.
14. A change alters no answer between two bodies unless one of them is the changed body or goes with it. What goes with it keeps its own parent, orbit and angles.
15. A refused change changes nothing.
16. A body is added or changed by the system as it then is, and never by what it was before a change.
17. Changing a body that nothing goes round costs about what adding one does, however many bodies there are.
18. A game can be released whichever of the package's calls it makes, with or without `must terminate`. Its claims can rest on any law, even one about a call that it doesn't make.
19. Every system can be saved and loaded, and then gives exactly the same answers, reads back the same, and accepts and refuses the same additions and changes. The work grows in step with the number of bodies.
20. A change is refused as `:cycle` if the new parent is the body itself, or goes with it. That's checked right after the body's number.
21. A change is refused as `:carried` if it would take a body that goes with it past the limit on depth, size or speed, and no other reason applies. The refusal names the limit, and not that body.

## Other rules
- Crossings are judged at whole ticks, by the rounded distance. The closest point always falls on a tick, so no close pass is missed. With an odd period the farthest point falls between two ticks, and a distance that's only exceeded between them isn't crossed.
- A body at exactly a distance counts as within it. So grazing it at the closest point is a crossing, and reaching it at the farthest point isn't.
- A crossing at exactly `after` isn't the next one, so passing a crossing's time back in gives the one that follows.
- A negative distance is never crossed.
- In an orbit's own plane, the way back is the exact mirror image of the way out.
- An orbit's own `distance_at` is rounded from the true distance, so it can differ by about a unit from the length of the rounded position, or by a few in the very largest orbits. A closest point under half a unit rounds to the origin.
- If several elements are out of range, the refusal names the first in README.md's table.
- Reading back the star gives none, since it has no parent, orbit or angles. Reading back a number that's no body's fails, as a question does.
- If neither number in a question is a body's, the failure names the one that was asked about, and not the one that it's seen from.
- A change replaces all three angles, so any that are left out become 0, and don't keep their old values.
- A system's velocity ticks never change, even if body 1 is the only body that was added.
- If several bodies of a damaged save don't fit together, the refusal names the one that loading had reached, which may not be the damaged one.
