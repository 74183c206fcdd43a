#!/bin/sh
# These products have billions of pairs of terms, so they need an optimized build.
set -e

stet build test/optimized/long_dense.stet -o tmp/long_dense
tmp/long_dense
