#!/bin/sh
# These divisions have hundreds of millions of pairs of terms, so they need an optimized build.
set -e

stet build test/optimized/drawn_quotients.stet -o tmp/drawn_quotients
tmp/drawn_quotients 0 10
