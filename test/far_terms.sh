#!/bin/sh
# These products have hundreds of millions of pairs of terms, so they need an optimized build.
set -e

stet build test/optimized/drawn_far_terms.stet -o tmp/drawn_far_terms
tmp/drawn_far_terms 0 8
