# Notes

## Open questions about the spec
- **Which term order?** The spec packs the total degree with the exponents, but names no order. It's
  graded lexicographic: the higher total degree comes first, and ties go to the higher power of the
  ring's earliest variable.
- **What if the fields outgrow a machine word?** The spec's "one integer" then has several words, so
  a ring can have any number of variables.
- **How far do fields widen?** To 64 bits, one of which is the guard. A total degree can be any Int
  up to 2^63 - 1, and an operation that would pass that fails.
- **How little is "little memory beyond the result"?** A tenth of the result, and half a megabyte for
  each core. If both factors have at most 131,072 terms, a dense product may also take up to 6 MB of
  tables, and a copy of the factors if their fields have to widen. Those make it many times
  faster. At a million terms modulo a small prime, all that can come to 70% of the result.
- **Does a short answer have to be reached, however long the steps on the way are?** It isn't, if
  it's only short because those steps cancel. Modulo 2^61 - 1, (x^2 + 2*x + 1)^(2^60) has four terms,
  but working it out panics, just as an answer that's too long for memory would. That falls short of
  rule 7. The alternative is a limit on size that the caller sets, with a `Problem` for passing it.
- **Do very long dense factors have to be as quick as shorter ones?** They aren't. Past the limits
  that README.md gives they go term by term, which keeps their memory small.

## Rules that must always hold
1. An exponent never spills into its neighbor, however large the powers grow.
2. Quotient times divisor plus remainder always equals the original.
3. No term of a remainder is divisible by the divisor's leading term.
4. Results contain no zero or repeated terms, and their terms are in order.
5. Every answer is the one that I'd get by hand, modulo my prime.
6. A product with a million terms needs little memory beyond the result.
7. A valid calculation whose result fits in memory gives its answer, and never stops my program.
8. An answer doesn't depend on how many unused variables the ring has, or on where they stand among
   those that I use.

## Other rules
- Settled by the owner: a block of terms may pass through the heap as one entry, and work that has
  nothing to merge needs no heap.
- A coefficient is shown as the residue that's nearest to zero, but a `Term` that's returned has one
  from 1 to the prime minus 1.
- Zero has no terms and no degree. Anything to the power 0 is 1, including zero.
- Two rings are the same if they have the same prime, and the same names in the same order.
- A variable's name has letters, digits, underscores or anything outside ASCII, and doesn't begin
  with a digit.
- A substitution fails if any one term's degree would pass 2^63 - 1, even if another would cancel it.
