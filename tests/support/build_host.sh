#!/bin/sh
# build_host.sh FOLDER
# Builds host.c and probes.stet into FOLDER/host.
set -eu
out=$1
mkdir -p "$out"

stet build tests/support/probes.stet --lib c -o "$out/lib"
cc -I"$out/lib" tests/support/host.c "$out/lib/probes_rt.c" "$out/lib/libprobes.a" \
  -lpthread -lm -o "$out/host"
