#!/bin/sh
# Releases some whole games, each in a project of its own, and checks what they print.
set -eu
. tests/callers/games.sh

first_example() { awk '/^```stet/ { inside = 1; next } inside && /^```/ { exit } inside' README.md; }

for line in '' 'must terminate' 'must only panic explicitly'; do
  { echo "$line"; first_example; } | in_new_game "README.md's first example, under '$line'" \
    release_prints '147098299718 m, 30287 m/s' 'outward on day 99'
done

in_new_game 'the comet demo' stet release <demo/main.stet
in_new_game 'only a constant' release_prints 1000000000 <tests/callers/only_a_constant.stet
in_new_game 'only the star' release_prints 0 <tests/callers/only_the_star.stet

in_new_game 'a claim about a range' release_prints 1000 <tests/callers/range.stet
grep -v system tests/callers/range.stet | in_new_game 'that without its system' release_prints 1000

{ echo 'must terminate'; cat demo/ship.stet; } | in_new_game 'the ship demo, which must terminate' \
  release_prints 'Parked: 6800 km from Earth' 'Halfway: 31443626 km from Mars' \
  'Arrived: 3800 km from Mars' 'The probe is still 2 km away'

{ echo 'must terminate'; cat demo/moon.stet; } | in_new_game 'the Moon demo, which must terminate' \
  release_prints 'From Earth, the Moon is at (-217512, 297379, 640) km' \
  "It's 147581146 km from the Sun"

{ echo 'must terminate'; cat demo/save.stet; } |
  in_new_game 'the demo of saving, which must terminate' stet release

if grep 'may not terminate' "$scratch/added"; then exit 1; fi
