#!/bin/sh
# The stack that planning takes has to go by how deep the usual blocks nest, and not by how many
# steps there are. This draws long inputs, and plans each on a C host's thread that has a fixed
# 128 KiB, most of which the runtime holds back, and 1 MiB for every 4,000 levels, as in README.md.
set -eu
sh tests/support/build_host.sh tmp/patterns

for seed in $(seq 0 19); do
  levels=$(tmp/patterns/host $((8 << 20)) pattern_depth $seed 0)
  echo "seed $seed nests $levels deep" >&2

  bytes=$(((128 << 10) + (levels << 20) / 4000))
  unlimited=$(tmp/patterns/host $bytes pattern_depth $seed 0)
  limited=$(tmp/patterns/host $bytes pattern_depth $seed $((1 + seed % 3)))
  [ "$unlimited" -eq "$levels" ]
  [ "$limited" -gt 0 ]
done
