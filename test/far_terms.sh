#!/bin/sh
# These products have hundreds of millions of pairs of terms, so they need an optimized build.
set -e

stet build test/optimized/drawn_far_terms.stet -o tmp/drawn_far_terms
tmp/drawn_far_terms 0 8
tmp/drawn_far_terms 30 1  # The terms of this one's two clusters alternate.
tmp/drawn_far_terms 32 1  # Strays that are near this one's cluster make its box far larger.
tmp/drawn_far_terms 40 1  # This one's lowest multiples have cancelled.
