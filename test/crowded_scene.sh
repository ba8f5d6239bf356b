#!/bin/sh
# Runs the benchmark's hour through an optimized build. Other tests have neither real threads nor
# real vector instructions. The checksum should only change along with the mixer's rules.
set -e

expected="30 faults, checksum 8782400919618017697"
folder=$(mktemp -d)
trap 'rm -r "$folder"' EXIT

check() {
  found=$("$@")
  [ "$found" = "$expected" ] || { echo "$*: expected $expected, but found $found"; exit 1; }
}

stet build bench/crowded_scene.stet -o "$folder/widest"
stet build bench/crowded_scene.stet -o "$folder/narrower" --no-avx512
check "$folder/widest"
check env STET_CORES=1 "$folder/widest"
check "$folder/narrower"

# Blocks that are shorter than a frame and heard on one core, blocks that end partway through a
# vector and are rendered on several cores or on one, and blocks of six seconds.
check "$folder/widest" 60 375
check "$folder/widest" 60 9000
check "$folder/narrower" 60 1125
check "$folder/widest" 60 288000

# The same hour with microphones up to 4 dB off, so that its noise is evened.
expected="30 faults, checksum 8084804692514516930"
check "$folder/widest" 60 4800 4
check env STET_CORES=1 "$folder/narrower" 60 1125 4
