#!/bin/sh
# Runs bench/pace.stet, optimized. A script's own build is so slow that it would hide a slow pass.
set -eu

mkdir -p tmp
stet build bench/pace.stet -o tmp/pace
tmp/pace
