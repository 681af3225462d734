#!/bin/sh
# Checks the answers to the calls in bench/requests.stet, and then times them. Both are optimized,
# since a script's own build is so slow that it would hide a slow pass.
set -eu

mkdir -p tmp
for program in answers pace; do
  stet build bench/$program.stet -o tmp/$program
  tmp/$program
done
