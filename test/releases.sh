#!/bin/sh
# Releases some whole games, each in a project of its own, and checks what they print.
set -eu
. tests/callers/games.sh

# readme_block KIND N: prints README.md's Nth block of that kind.
readme_block() {
  awk -v fence='```'"$1" -v n="$2" '
    /^```/ { inside = $0 == fence && ++seen == n; next }
    inside' README.md
}

# release_example N LINE: releases README.md's Nth example with that line at its top, and checks
# that it prints what the page shows.
release_example() {
  { echo "$2"; readme_block stet "$1"; } |
    in_new_game "README.md's example $1, under '$2'" release_prints "$(readme_block text "$1")"
}

for n in $(seq "$(grep -c '^```stet' README.md)"); do release_example "$n" 'must terminate'; done
release_example 1 ''
release_example 1 'must only panic explicitly'

# Three of those examples say that they're demos, so they have to match those files.
for demo in demo/moon.stet demo/ship.stet demo/save.stet; do
  case $(cat README.md) in
    *"$(as_game <$demo)"*) ;;
    *) echo "FAILED: README.md's copy of $demo is out of date."; exit 1 ;;
  esac
done

in_new_game 'the comet demo' stet release <demo/main.stet
in_new_game 'only a constant' release_prints 1000000000 <tests/callers/only_a_constant.stet
in_new_game 'only the star' release_prints 0 <tests/callers/only_the_star.stet

# range_game [LINE...]: a game whose claim rests on a law about `distance_at`, which it never calls.
# Any lines that are given go in its `main`.
range_game() {
  own_claim range_by_state
  echo 'fn main() {'
  printf '  %s\n' \
    'orbit = Orbit(orbits.Elements { semi_major_axis: 1_000, eccentricity: 0, period: 40 })' \
    "$@" \
    'Console.print("{range_by_state(orbit, 10)}")'
  echo '}'
}

range_game | in_new_game 'a claim about a range' release_prints 1000
range_game 'var system = System()' '_ = system.add(star, orbit)' |
  in_new_game 'a claim about a range, beside a system' release_prints 1000

# `stet add` warns a studio of any loop in the package that `must terminate` can't see the end of.
if grep 'may not terminate' "$scratch/added"; then
  echo 'FAILED: adding the package warns of a loop. AGENTS.md says how to bound one.'
  exit 1
fi
