# Reviews

## 2027-01-08, at d808640

I found no wrong answer and no panic. I found three cases of minutes of work where seconds would do,
and the first also uses up memory. Times are from an optimized build. K(n) is `katsura(n, 101)` in
test/support/systems.stet, in the variables u0 to un, modulo 101.

### Bugs

README.md warns that "some short systems take very long". I count these anyway, since each is ordinary
input whose answer is small and is plainly within reach.

**1. Asking for a system's solutions modulo 101 takes a minute, or more than 14 GB.**
- Input: `ring.ideal(generators + [ring.parse("u0^101 - u0")])`, for the generators of K(4) or K(5).
  That's the usual way to keep only the solutions whose u0 is a number modulo the prime.
- Right answer: for K(4), the basis `u4^2 - 34*u4`, `u0 + 2*u4 - 1`, `u1`, `u2`, `u3`, at once. The
  package itself finds it in under 0.1 s, as it does for K(5) and K(6), if `u0^101 - u0` is first
  replaced by its normal form, which gives the same ideal.
- What it did: K(4) gave that basis after 56 s, and used 1.7 GB. K(5) had passed 14 GB after 47 s, when
  I stopped it, and so had K(6) after 75 s. Starting from `system.basis() + [...]`, as README.md's
  examples do, is no better: 55 s for K(4). The cyclic system in six variables, with the same equation
  for its first variable, hadn't finished after 60 s.

**2. The normal form of one term of degree 101 takes minutes and gigabytes.**
- Input: `ideal.normal_form(ring.parse("u7^101"))`, for the ideal of K(7).
- Right answer: a polynomial of 127 terms, in well under a second. Multiplying by u7 and taking the
  normal form, 101 times over, finds it in under 0.1 s. README.md leads one to expect a step for each
  degree, and NOTES.md warns only of "a huge power".
- What it did: it had no answer after 7 minutes and 10 GB, when I stopped it. `u6^101` in K(6) was
  right, but took 29 s and 1.1 GB, where `u0^101 - u0` takes 7 ms.

**3. An ideal of 5,050 single terms takes three minutes, though they're already its basis.**
- Input: modulo 32003, with 100 variables, `ring.ideal` of every xi·xj with i <= j. That's how one
  drops all the terms of second order.
- Right answer: those same 5,050 terms, in seconds at most. None divides another, and single terms
  leave nothing to cancel.
- What it did: it gave 5,050 members after 174 s. With 40, 60 and 80 variables it takes 0.6 s, 10 s
  and 52 s. "At most one of these 60 is 1", which has xi^2 - xi in place of each square, takes 9 s.

### For the owner to decide

README.md or NOTES.md allows each of these, but they could hurt a user.
- **May an elimination with a tiny answer fail for its degree?** Take x1 - x0^2, x2 - x1^2 and so on,
  in 65 variables, and eliminate all but x0 and x1. The answer is the ideal of x0^2 - x1, but it fails
  with "a term's total degree would be over 2^63 - 1". With 64 variables it works.
- **May a move back fail?** NOTES.md's open question happens just as it says. It's an exception to the
  ticket's "must hold", but I only saw it with degrees near 2^63.
- **May a divisor that's never used cost 20 times the time?** With g dense in x and 66,000 terms long,
  dividing g^2 by g takes 1.4 s, and by the list g, y^2 takes 28 s. The normal forms take 1.3 s and 31 s.
- **May a normal form need memory for each degree?** For x^100000000 and the ideal of one dense
  polynomial in x, it takes under 10 MB if that has 31 terms, and 1.6 GB if it has 32. At that rate,
  x^p for a 31-bit prime would need over 30 GB.
- **Should there be a way to stop a long basis or elimination?** Of 20,000 random systems with two to
  six short polynomials, about 50 took over 4 s to make, move and eliminate from in several ways. For
  a few, eliminating took milliseconds in one call, and over 4 s a variable at a time.

### What I tried

All of it went through the public calls, from a caller that isn't committed.
- 3,400 random systems: bases, eliminations and moved ideals against SymPy, and normal forms, division
  by lists and moved polynomials against a plain model. They had primes from 2 to 63 bits, exponents at
  the fields' edges, up to 70 unused variables, and shuffled rings.
- 1,200 rounds of long dense, sparse and tied polynomials, on one, two and four cores. Products, moves,
  quotients, derivatives and substitutions were checked by value or against a known answer. Three very
  large rounds reached my limit of 40 s.
- Reordering moves of random ideals, against making them afresh in the other ring, for both the answer
  and the time.
- 90,000 texts, some of them damaged, against a plain parser.
- Rings with no variables, names outside ASCII, degrees of 2^63 - 1, strong pseudoprimes, and which
  failure a move gives.
- The times of textbook ideals: minors, symmetric functions, resultants, implicit curves and surfaces,
  400 linear equations, and x^2 - x in 5,000 variables. The ideal of a general surface of degree 4 in
  two parameters, and that of an elliptic curve's points modulo 32003, hadn't finished after 60 s.
