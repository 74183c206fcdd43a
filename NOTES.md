# Notes

## Open questions about the spec
- **Which term order?** The spec packs the total degree with the exponents, but names no order. It's
  graded lexicographic: the higher total degree comes first, and ties go to the higher power of the
  ring's earliest variable.
- **What if the fields outgrow a machine word?** The spec's "one integer" then has several words, so
  a ring can have any number of variables.
- **How far do fields widen?** To 64 bits, one of which is the guard. A total degree can be any Int
  up to 2^63 - 1, and an operation that would pass that fails.
- **How little is "little memory beyond the result"?** A tenth of the result, on up to four cores. A
  dense product may also take a few megabytes for its tables, which make it faster. At a million
  terms modulo a small prime, that can be half as much again as the result.

## Rules that must always hold
1. An exponent never spills into its neighbor, however large the powers grow.
2. Quotient times divisor plus remainder always equals the original.
3. No term of a remainder is divisible by the divisor's leading term.
4. Results contain no zero or repeated terms, and their terms are in order.
5. Every answer is the one that I'd get by hand, modulo my prime.
6. A product with a million terms needs little memory beyond the result.
7. A valid calculation whose result fits in memory gives its answer, and never stops my program.
8. An answer doesn't depend on how many unused variables the ring has, or on where they stand among
   those that I use.

## Other rules
- Settled by the owner: a block of terms may pass through the heap as one entry, and work that has
  nothing to merge needs no heap.
- A coefficient is shown as the residue that's nearest to zero, but a `Term` that's returned has one
  from 1 to the prime minus 1.
- Zero has no terms and no degree. Anything to the power 0 is 1, including zero.
- Two rings are the same if they have the same prime, and the same names in the same order.
- A variable's name has letters, digits, underscores or anything outside ASCII, and doesn't begin
  with a digit.
- A substitution fails if any one term's degree would pass 2^63 - 1, even if another would cancel it.
