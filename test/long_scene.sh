#!/bin/sh
# Streams an hour of 48 tracks, which fill every lane of three groups. The program panics if the
# mix's length or the faults are wrong, or if any actor is no longer heard in the last take.
set -e

folder=$(mktemp -d)
trap 'rm -r "$folder"' EXIT

stet build bench/long_scene.stet -o "$folder/long_scene"
"$folder/long_scene"
