#!/bin/sh
# compare_builds.sh --wasm|--js SUMMARY ARGUMENTS...
# Runs print_plan.stet natively and in another build. Both have to print the same, starting with
# SUMMARY.
set -eu
target=$1 summary=$2
shift 2
mkdir -p tmp
out=$(mktemp -d tmp/builds.XXXXXX)

stet build tests/support/print_plan.stet -o "$out/plan"
"$out/plan" "$@" > "$out/native"
if [ "$(head -n 1 "$out/native")" != "$summary" ]; then
  echo "$*: expected $summary, but got $(head -n 1 "$out/native")" >&2
  exit 1
fi

stet run tests/support/print_plan.stet "$target" -- "$@" > "$out/other"
cmp "$out/native" "$out/other"
rm -r "$out"
