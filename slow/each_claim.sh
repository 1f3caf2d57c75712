#!/bin/sh
# Whether a game's claim is proved can depend on what else the game holds. So this proves each
# example alone, and then in a game that also adds a body.
set -eu
. tests/callers/games.sh

examples=tests/callers/own_claims.stet

alone() {
  own_claim "$1"
  echo 'fn main() {}'
}

adding_a_body() {
  echo 'pub fn found(edit system: System, elements: orbits.Elements) -> Int {'
  echo '  system.add(star, Orbit(elements))'
  echo '}'
}

for name in $(sed -n -E 's/^pub (proof )?fn ([a-z_]+)\(.*/\2/p' $examples); do
  alone "$name" | in_new_game "$name, alone" stet prove &
  { alone "$name"; adding_a_body; } | in_new_game "$name, with a body" stet prove &
  wait
done

all_passed
