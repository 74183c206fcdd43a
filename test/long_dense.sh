#!/bin/sh
# These products have up to billions of pairs of terms, so they need optimized builds.
set -e

stet build test/optimized/long_dense.stet -o tmp/long_dense
stet build test/optimized/drawn_dense.stet -o tmp/drawn_dense
tmp/long_dense
tmp/drawn_dense 0 10
tmp/drawn_dense 1211 1  # This one needs a large table, with keys of two words.
tmp/drawn_dense 1073 1  # Evenly spaced samples of this one miss the multiples.
