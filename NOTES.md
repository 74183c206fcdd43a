# Notes

## Open questions about the spec
None.

## Rules that must always hold
1. An exponent never spills into its neighbor, however large the powers grow.
2. The quotients times their divisors, plus the remainder, always equal the original.
3. No term of a remainder is divisible by any divisor's leading term.
4. Results contain no zero or repeated terms, and their terms are in order.
5. Every answer is the one that I'd get by hand, modulo my prime.
6. On up to four cores, a product with a million terms or more needs at most a tenth beyond its
   result. Smaller results, and further cores, may also take half a megabyte for each core. A dense
   product may take 6 MB besides, whatever its factors' length, and a widened copy of a factor that
   has up to 131,072 terms.
7. A valid calculation whose steps and result fit in memory gives its answer, and never stops my
   program. There's no size limit for me to set.
8. An answer doesn't depend on how many unused variables the ring has, or on where they stand among
   those that I use.
9. A power fails exactly for a negative exponent, for too large a degree, or for being too long to
   work out, in that order. It's too long if the polynomial has two or more terms, and the exponent
   has a digit of 2^40 or more in base p.
10. A basis generates exactly the ideal that I gave, and depends only on that ideal: never on the
    order, scaling or repeats of my list, or on the number of cores.
11. Elimination loses no polynomial of the ideal that's free of the named variables, and invents none.
12. A moved polynomial has the same value as the original, whenever variables of the same name are
    given the same numbers.
13. Moving a polynomial or an ideal to another ring and back gives what I started with, unless the
    limit on degrees stops a reordered ideal from moving back.

## Other rules
- Settled by the owner: in rule 6, a product is "dense" if its factors have 32 terms or more, with at
  least four pairs of terms for each term of the result. So is one whose factors have so many
  neighboring terms that they're multiplied in tables, but the tests give the 6 MB only to the first
  kind.
- Settled by the owner: time gives way to memory where two very long factors go in uneven steps, such
  as 101, 13 and 97. Fewer cores work if both have over about 12,000 terms and the result is short,
  which can take four times as long. Past about 45,000 terms each, rule 6 has an exception: even one
  core's heap may take more than a tenth of a million-term result.
- Terms are in graded lexicographic order: the higher total degree comes first, and ties go to the
  higher power of the ring's earliest variable.
- If the fields outgrow a machine word, the spec's "one integer" has several words. So a ring can
  have any number of variables.
- A total degree can be up to 2^63 - 1, and an operation that would pass that fails.
- A dense product or quotient of a few billion pairs of terms takes well under 10 s on four cores,
  with any prime. That holds with a common factor or a few stray terms, and however short the
  dividend is. README.md lists the shapes that are slower.
- Substituting a linear value in a sum of powers takes time in proportion to the answer. Some other
  substitutions take cubic time, as README.md describes.
- In a system with finitely many solutions, a normal form takes time by its exponents' digits, and
  not by their size. So does adding a polynomial to such a system.
- Settled by the owner: a block of terms may pass through the heap as one entry, and work that has
  nothing to merge needs no heap.
- A coefficient is shown as the residue that's nearest to zero, but a `Term` that's returned has one
  from 1 to the prime minus 1.
- In a text or a list, a term that's zero modulo the prime doesn't make the others cost more, though
  it's refused for the same mistakes as any other. Terms that only cancel each other may cost more.
- Zero has no terms and no degree. Anything to the power 0 is 1, including zero.
- Two rings are the same if they have the same prime, and the same names in the same order.
- A variable's name has letters, digits, underscores or anything outside ASCII, and doesn't begin
  with a digit.
- A substitution fails if any one term's degree would pass 2^63 - 1, even if another would cancel it.
- In division by a list, the leading term of what's left goes to the first divisor whose leading term
  divides it, or else to the remainder. An empty list leaves the dividend whole, a list of one is
  about as quick as plain division, and a zero anywhere in the list fails.
- An ideal's list may be empty, or have zeros and repeats. Its reduced Gröbner basis is worked out
  once, and lists the highest leading term first. Two ideals are equal exactly when they have the
  same ring and contain the same polynomials.
- Elimination gives an ideal in the same ring. The variables may be named in any order or twice, and
  an unknown name fails.
- Except in a move, a polynomial from another ring fails even if it's zero, and that comes before a
  zero divisor.
- A move matches variables by name, in any order. The other ring may have more, and may lack any that
  aren't in the polynomial's terms or the ideal's basis. A moved ideal is the one that its moved
  polynomials generate.
- A move to another prime fails as different rings do, even for zero, and that's checked first. Then
  a missing variable fails as an unknown name, and the earliest in the old ring is the one named.
- If the variables that are used keep their order, a moved ideal keeps its basis, and a million terms
  move in well under a second. Otherwise an ideal's basis is worked out again.
- Making an ideal, eliminating, or working out a moved ideal's basis again fails for a degree over
  2^63 - 1 only if one of its steps needs such a term. Settled by the owner: that may stop an
  elimination, or stop a reordered ideal from moving back. A moved ideal needn't keep its old basis.
- Settled by the owner: there's no way to stop long work, and only rule 9 refuses any.
- The cyclic system in six variables, Katsura's in eight, and eliminating five variables from
  Katsura's in six each take well under 10 s on four cores, with any prime.
- Some short systems take very long, and so can a huge power where the solutions are infinitely many,
  as README.md warns.
