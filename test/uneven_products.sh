#!/bin/sh
# These products have hundreds of millions of pairs of terms, so they need an optimized build.
set -e

stet build test/optimized/uneven_products.stet -o tmp/uneven_products
tmp/uneven_products 0 8
tmp/uneven_products
