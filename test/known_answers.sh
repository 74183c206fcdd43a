#!/bin/sh
# These calculations have up to billions of pairs of terms, so they need an optimized build.
set -e

stet build test/optimized/known_answers.stet -o tmp/known_answers

# A calculation that has become slow may take hours, so it's stopped.
ulimit -t 200
tmp/known_answers
