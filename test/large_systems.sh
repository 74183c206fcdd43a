#!/bin/sh
# The limits on these systems' times are for optimized builds.
set -e

stet build test/optimized/large_systems.stet -o tmp/large_systems
tmp/large_systems
