# Notes

## Open questions about the spec
None.

## Rules that must always hold
1. An exponent never spills into its neighbor, however large the powers grow.
2. The quotients times their divisors, plus the remainder, always equal the original.
3. No term of a remainder is divisible by any divisor's leading term.
4. Results contain no zero or repeated terms, and their terms are in order.
5. Every answer is the one that I'd get by hand, modulo my prime.
6. On up to four cores, a product with a million terms or more needs at most a tenth beyond its
   result. Smaller results, and further cores, may also take half a megabyte for each core.
   - A dense product may take 6 MB besides, whatever its factors' length, and a widened copy of a
     factor that has up to 131,072 terms. It's dense if its factors have 32 terms or more, with at
     least four pairs of terms for each term of the result, or if they have so many neighboring terms
     that they're multiplied in tables.
   - Time gives way to memory where two very long factors go in uneven steps, such as 101, 13 and 97.
     Fewer cores work if both have over about 12,000 terms and the result is short, which can take
     four times as long. Past about 45,000 terms each, even one core's heap may take more than a tenth
     of a million-term result.
7. A valid calculation whose steps and result fit in memory gives its answer, and never stops my
   program. There's no size limit for me to set, and no way to stop long work. Only rule 9 refuses any.
8. A ring can have any number of variables. An answer doesn't depend on how many are unused, or on
   where they stand among those that I use.
9. A power fails exactly for a negative exponent, for too large a degree, or for being too long to
   work out, in that order. It's too long if the polynomial has two or more terms, and the exponent
   has a digit of 2^40 or more in base p.
10. A basis generates exactly the ideal that I gave, and depends only on that ideal: never on the
    order, scaling or repeats of my list, or on the number of cores.
11. Elimination loses no polynomial of the ideal that's free of the named variables, and invents none.
12. A moved polynomial has the same value as the original, whenever variables of the same name are
    given the same numbers.
13. Moving a polynomial or an ideal to another ring and back gives what I started with, unless the
    limit on degrees stops a reordered ideal, which needn't keep its old basis. Working out a basis,
    for a move, a new ideal or an elimination, fails for a degree over 2^63 - 1 only if one of its
    steps needs such a term.

## Other rules
- A dense product or quotient of a few billion pairs of terms takes well under 10 s on four cores,
  with any prime. That holds with a common factor or a few stray terms, and however short the
  dividend is, but not for the slow work in README.md.
- The cyclic system in six variables, Katsura's in eight, and eliminating five variables from
  Katsura's in six each take well under 10 s on four cores, with any prime.
- Substituting a linear value in a sum of powers takes time in proportion to the answer, except for
  the slow work in README.md.
- If the variables that are used keep their order, a million terms move in well under a second.
- A coefficient is shown as the residue that's nearest to zero, but a `Term` that's returned has one
  from 1 to the prime minus 1.
- In a text or a list, a term that's zero modulo the prime doesn't make the others cost more, though
  it's refused for the same mistakes as any other. Terms that only cancel each other may cost more.
- Zero has no terms and no degree. Anything to the power 0 is 1, including zero.
- Two rings are the same if they have the same prime, and the same names in the same order.
- A variable's name has letters, digits, underscores or anything outside ASCII, and doesn't begin
  with a digit.
- A substitution fails if any one term's degree would pass 2^63 - 1, even if another would cancel it.
- In division by a list, the leading term of what's left goes to the first divisor whose leading term
  divides it, or else to the remainder. An empty list leaves the dividend whole, a list of one is
  about as quick as plain division, and a zero anywhere in the list fails.
- An ideal's list may be empty, or have zeros and repeats. Its basis lists the highest leading term
  first. Two ideals are equal exactly when they have the same ring and contain the same polynomials.
- Elimination gives an ideal in the same ring. The variables may be named in any order or twice, and
  an unknown name fails.
- Except in a move, a polynomial from another ring fails even if it's zero, and that comes before a
  zero divisor.
- A moved ideal is the one that its moved polynomials generate.
- A move to another prime fails as different rings do, even for zero, and that's checked first. Then
  a missing variable fails as an unknown name, and the earliest in the old ring is the one named.
