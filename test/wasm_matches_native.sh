#!/bin/sh
# A Wasm build has the least stack, but gives the native plan for a long input with shallow blocks.
# slow/wasm_and_js_match_native.sh has longer ones.
set -eu
sh tests/support/compare_builds.sh --wasm "700s, peak 2, 2 levels" pipeline 700 1 0
sh tests/support/compare_builds.sh --wasm "0s, peak 700, 2 levels" fetches 700 0 0
