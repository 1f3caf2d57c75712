#!/bin/sh
# Releases some whole games, each in a project of its own, and checks what they print.
set -eu
. tests/callers/games.sh

first_example() { awk '/^```stet/ { inside = 1; next } inside && /^```/ { exit } inside' README.md; }

for line in '' 'must terminate' 'must only panic explicitly'; do
  { echo "$line"; first_example; } | in_new_game "README.md's first example, under '$line'" \
    release_prints '147098299718 m, 30287 m/s' 'outward on day 99'
done

in_new_game 'the comet demo' stet release <demo/main.stet
in_new_game 'only a constant' release_prints 1000000000 <tests/callers/only_a_constant.stet
in_new_game 'only the star' release_prints 0 <tests/callers/only_the_star.stet

# range_game [LINE...]: a game whose claim rests on a law about `distance_at`, which it never calls.
# Any lines that are given go in its `main`.
range_game() {
  own_claim range_by_state
  echo 'fn main() {'
  printf '  %s\n' \
    'orbit = Orbit(orbits.Elements { semi_major_axis: 1_000, eccentricity: 0, period: 40 })' \
    "$@" \
    'Console.print("{range_by_state(orbit, 10)}")'
  echo '}'
}

range_game | in_new_game 'a claim about a range' release_prints 1000
range_game 'var system = System()' '_ = system.add(star, orbit)' |
  in_new_game 'a claim about a range, beside a system' release_prints 1000

{ echo 'must terminate'; cat demo/ship.stet; } | in_new_game 'the ship demo, which must terminate' \
  release_prints 'Parked: 6800 km from Earth' 'Halfway: 31443626 km from Mars' \
  'Arrived: 3800 km from Mars' 'The probe is still 2 km away'

{ echo 'must terminate'; cat demo/moon.stet; } | in_new_game 'the Moon demo, which must terminate' \
  release_prints 'From Earth, the Moon is at (-217512, 297379, 640) km' \
  "It's 147581146 km from the Sun"

{ echo 'must terminate'; cat demo/save.stet; } |
  in_new_game 'the demo of saving, which must terminate' stet release

# `stet add` warns a studio of any loop in the package that `must terminate` can't see the end of.
if grep 'may not terminate' "$scratch/added"; then
  echo 'FAILED: adding the package warns of a loop. AGENTS.md says how to bound one.'
  exit 1
fi
