#!/bin/sh
# The same as test/wasm_matches_native.sh, for inputs that are too slow for the gate. Run it
# from the top folder.
set -eu
sh tests/support/compare_builds.sh --wasm "1301s, peak 2, 2 levels" pipeline 1300 1 1
sh tests/support/compare_builds.sh --js "0s, peak 2, 2 levels" pipeline 1200 0 0
