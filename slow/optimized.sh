#!/bin/sh
# Runs the largest inputs and many more random rounds in optimized builds, which the gate doesn't
# make, on several numbers of cores. Run it from the project's top. It can take 15 minutes.
set -e

stet build test/large_inputs.stet -o tmp/large_inputs
stet build test/random_rounds.stet -o tmp/random_rounds
stet build test/drawn_products.stet -o tmp/drawn_products
stet build test/optimized/drawn_dense.stet -o tmp/drawn_dense
stet build test/optimized/drawn_far_terms.stet -o tmp/drawn_far_terms
for cores in 1 3 4; do
  STET_CORES=$cores tmp/large_inputs
  STET_CORES=$cores tmp/random_rounds "${cores}000" 300
done
tmp/drawn_products 1000 200 > tmp/drawn_products.txt
tmp/drawn_dense 1000 100 > tmp/drawn_dense.txt
tmp/drawn_far_terms 1000 50 > tmp/drawn_far_terms.txt
echo "All the answers were right."
