#!/bin/sh
# A program that adds the package proves its own claims by following the package's code and lemmas
# again, and that can fail where the package's own proofs pass. So this proves each program in
# tests/callers/ in a project of its own.
set -eu

package=$PWD
scratch=$(mktemp -d)
trap 'rm -rf "$scratch"' EXIT

stet new "$scratch/game" tool empty >/dev/null
cd "$scratch/game"
stet add "$package" studio/orbits >/dev/null

for caller in "$package"/tests/callers/*.stet; do
  echo "${caller##*/}, as src/main.stet:"
  sed 's|^import orbits|import studio/orbits|' "$caller" >src/main.stet
  stet prove
done
