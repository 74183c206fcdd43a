# Notes

## Open questions about the spec
- **Which products are "dense", in rule 6?** Those whose factors have 32 terms or more, with at least
  four pairs of terms for each term of the result. So are those whose factors have so many neighboring
  terms that they're multiplied in tables, though the tests give the 6 MB only to the first kind.
- **Should memory or time give way when both factors are very long, and no table suits them?** That
  takes exponents in uneven steps, such as 101, 13 and 97. For rule 6, fewer cores work if both have
  over about 12,000 terms and the result is short, which can take four times as long. Past about
  45,000 terms each, even one core's heap breaks that rule for a result of only a million terms.

## Rules that must always hold
1. An exponent never spills into its neighbor, however large the powers grow.
2. Quotient times divisor plus remainder always equals the original.
3. No term of a remainder is divisible by the divisor's leading term.
4. Results contain no zero or repeated terms, and their terms are in order.
5. Every answer is the one that I'd get by hand, modulo my prime.
6. On up to four cores, a product with a million terms or more needs at most a tenth beyond its
   result. Smaller results, and further cores, may also take half a megabyte for each core. A dense
   product may take 6 MB besides, whatever its factors' length, and a widened copy of a factor that
   has up to 131,072 terms.
7. A valid calculation whose steps and result fit in memory gives its answer, and never stops my
   program. There's no size limit for me to set.
8. An answer doesn't depend on how many unused variables the ring has, or on where they stand among
   those that I use.
9. A power fails exactly for a negative exponent, for too large a degree, or for being too long to
   work out, in that order. It's too long if the polynomial has two or more terms, and the exponent
   has a digit of 2^40 or more in base p.

## Other rules
- Terms are in graded lexicographic order: the higher total degree comes first, and ties go to the
  higher power of the ring's earliest variable.
- If the fields outgrow a machine word, the spec's "one integer" has several words. So a ring can
  have any number of variables.
- A total degree can be up to 2^63 - 1, and an operation that would pass that fails.
- A dense product or quotient of a few billion pairs of terms takes well under 10 s on four cores,
  with any prime.
- Some substitutions take cubic time, as README.md describes.
- Settled by the owner: a block of terms may pass through the heap as one entry, and work that has
  nothing to merge needs no heap.
- A coefficient is shown as the residue that's nearest to zero, but a `Term` that's returned has one
  from 1 to the prime minus 1.
- In a text or a list, a term that's zero modulo the prime doesn't make the others cost more, though
  it's refused for the same mistakes as any other. Terms that only cancel each other may cost more.
- Zero has no terms and no degree. Anything to the power 0 is 1, including zero.
- Two rings are the same if they have the same prime, and the same names in the same order.
- A variable's name has letters, digits, underscores or anything outside ASCII, and doesn't begin
  with a digit.
- A substitution fails if any one term's degree would pass 2^63 - 1, even if another would cancel it.
