#!/bin/sh
# What a game's release has to prove of the package depends on which calls the game makes. So this
# releases a game for each call, which makes no other. A call that calls.stet lacks is a failure.
set -eu
. tests/callers/games.sh

calls=$(sed -n 's/^pub fn \([A-Z][a-z]*\)\.\([a-z_]*\)(.*/\1_\2/p' ./*.stet | tr A-Z a-z)

# A game that makes just this call.
only() {
  grep -q "^pub fn $1(" tests/callers/calls.stet || { echo "calls.stet has no $1" >&2; exit 1; }
  awk -v own="pub fn $1(" '!/^pub fn/ || index($0, own)' tests/callers/calls.stet
}

status=0
for call in $calls; do
  only "$call" >"$scratch/main"
  in_new_game "only $call" stet release <"$scratch/main" || status=1
done

exit $status
