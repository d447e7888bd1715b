#!/bin/sh
# Plans nests as deep as README.md says fit in each kind of build, with a limit and without, and
# then again with those blocks as the earlier ones. That depends on what the compiler inlines into
# the recursions, so only a real build shows it.
set -eu
sh tests/support/build_host.sh tmp/depths

for slots in 0 1999; do
  micros=$(tmp/depths/host $((1 << 20)) nest_time 4000 $slots)
  [ "$micros" -eq 2001 ]
done

stet run tests/support/probes.stet --js -- 2000
stet run tests/support/probes.stet --wasm -- 1000
