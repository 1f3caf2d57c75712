#!/bin/sh
# The tests run as unoptimized native code. This checks that each other target gives the same bits,
# by running the tests that pin them.
set -eu

for target in --optimized --wasm --js; do
  report=$(stet test "$target" tests/fingerprint.tests 2>&1) || { echo "$report"; exit 1; }

  # A test that a target leaves out doesn't fail, so count them.
  case $report in
    *"ok: 3 tests,"* | *" 3 tests passed"*) ;;
    *) echo "$target didn't run all three tests: $report"; exit 1 ;;
  esac
done
