#!/bin/sh
# What a game's release has to prove of the package depends on which calls the game makes. So this
# releases three games for each call, which make no other: a plain one, one that must terminate,
# and one whose claims name every call and law. A call or a law that the games lack is a failure.
set -eu
. tests/callers/games.sh

files=$(grep -l -E '^(pub module|part of orbits)' ./*.stet)
calls=$(sed -n 's/^pub fn \([A-Za-z0-9_.]*\)(.*/\1/p' $files)

# A game that makes just this call.
only() {
  grep -q "// Call: $1\$" tests/callers/calls.stet || { echo "calls.stet has no $1" >&2; exit 1; }
  awk -v own="$1" '!index($0, "// Call: ") || $NF == own' tests/callers/calls.stet
}

claims=tests/callers/only_in_proofs.stet
for law in $(sed -n 's/^pub proof fn \([a-z_]*\)(.*/\1/p' laws.stet); do
  grep -q "orbits.$law(" $claims || { echo "$claims doesn't cite $law"; exit 1; }
done

release_with_claims() {
  as_game <"$package/$claims" >src/claims.stet
  { echo 'import ./claims'; cat src/main.stet; } >both && mv both src/main.stet
  stet release
}

for call in $calls; do
  only "$call" >"$scratch/main"
  in_new_game "only $call" stet release <"$scratch/main" &
  { echo 'must terminate'; cat "$scratch/main"; } |
    in_new_game "only $call, which must terminate" stet release &
  in_new_game "only $call, with claims" release_with_claims <"$scratch/main" &
  wait
done

all_passed
