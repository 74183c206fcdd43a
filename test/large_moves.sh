#!/bin/sh
# The limits on these moves' times are for optimized builds.
set -e

stet build test/optimized/large_moves.stet -o tmp/large_moves
tmp/large_moves
