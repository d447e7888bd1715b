#!/bin/sh
# The same as test/wasm.sh, for inputs that take too long for the gate. Run it from the project's top.
set -eu
sh test/builds/compare.sh --wasm "1301s, peak 2, 2 levels" pipeline 1300 1 1
sh test/builds/compare.sh --js "0s, peak 2, 2 levels" pipeline 1200 0 0
