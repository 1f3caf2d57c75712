#!/bin/sh
# A program that adds the package proves its own claims by following the package's code and lemmas
# again, and that can fail where the package's own proofs pass. So this proves such programs. The
# scripts in slow/ try each of their parts alone.
set -eu
. tests/callers/games.sh

in_new_game never_panics.stet stet prove <tests/callers/never_panics.stet
in_new_game own_claims.stet stet prove <tests/callers/own_claims.stet
{
  cat tests/callers/only_in_proofs.stet
  echo 'fn main() { _ = Orbit(Elements { semi_major_axis: 1, eccentricity: 0, period: 1 }) }'
} | in_new_game 'only_in_proofs.stet, making an orbit' stet prove
