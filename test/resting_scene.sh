#!/bin/sh
# Runs the benchmark's unmatched hour with a depth of 20 dB, so that every track is in the mix. The
# checksum should only change along with the mixer's rules.
set -e

expected="30 faults, checksum 1091362185396504593"
folder=$(mktemp -d)
trap 'rm -r "$folder"' EXIT

check() {
  found=$("$@")
  [ "$found" = "$expected" ] || { echo "$*: expected $expected, but found $found"; exit 1; }
}

stet build bench/crowded_scene.stet -o "$folder/widest"
check "$folder/widest" 60 4800 4 20
check env STET_CORES=1 "$folder/widest" 60 1125 4 20
