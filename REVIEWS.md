# Reviews

## 2027-01-08, at d808640

I found no wrong answer and no panic. I found three cases of minutes of work where seconds would do,
and the first also uses up memory. Times are from an optimized build. K(n) is `katsura(n, 101)` in
test/support/systems.stet, in the variables u0 to un, modulo 101.

### Bugs

README.md warns that "some short systems take very long". I count these anyway, since each is ordinary
input whose answer is small and is plainly within reach.

**1. Asking for a system's solutions modulo 101 takes a minute, or more than 14 GB.**
- Input: `ring.ideal(generators + [ring.parse("u0^101 - u0")])`, for the generators of K(4) or K(5).
  That's the usual way to keep only the solutions whose u0 is a number modulo the prime.
- Right answer: for K(4), the basis `u4^2 - 34*u4`, `u0 + 2*u4 - 1`, `u1`, `u2`, `u3`, at once. The
  package itself finds it in under 0.1 s, as it does for K(5) and K(6), if `u0^101 - u0` is first
  replaced by its normal form, which gives the same ideal.
- What it did: K(4) gave that basis after 56 s, and used 1.7 GB. K(5) had passed 14 GB after 47 s, when
  I stopped it, and so had K(6) after 75 s. Starting from `system.basis() + [...]`, as README.md's
  examples do, is no better: 55 s for K(4). The cyclic system in six variables, with the same equation
  for its first variable, hadn't finished after 60 s.

**2. The normal form of one term of degree 101 takes minutes and gigabytes.**
- Input: `ideal.normal_form(ring.parse("u7^101"))`, for the ideal of K(7).
- Right answer: a polynomial of 127 terms, in well under a second. Multiplying by u7 and taking the
  normal form, 101 times over, finds it in under 0.1 s. README.md leads one to expect a step for each
  degree, and NOTES.md warns only of "a huge power".
- What it did: it had no answer after 7 minutes and 10 GB, when I stopped it. `u6^101` in K(6) was
  right, but took 29 s and 1.1 GB, where `u0^101 - u0` takes 7 ms.

**3. An ideal of 5,050 single terms takes three minutes, though they're already its basis.**
- Input: modulo 32003, with 100 variables, `ring.ideal` of every xi·xj with i <= j. That's how one
  drops all the terms of second order.
- Right answer: those same 5,050 terms, in seconds at most. None divides another, and single terms
  leave nothing to cancel.
- What it did: it gave 5,050 members after 174 s. With 40, 60 and 80 variables it takes 0.6 s, 10 s
  and 52 s. "At most one of these 60 is 1", which has xi^2 - xi in place of each square, takes 9 s.

### For the owner to decide

README.md or NOTES.md allows each of these, but they could hurt a user.
- **May an elimination with a tiny answer fail for its degree?** Take x1 - x0^2, x2 - x1^2 and so on,
  in 65 variables, and eliminate all but x0 and x1. The answer is the ideal of x0^2 - x1, but it fails
  with "a term's total degree would be over 2^63 - 1". With 64 variables it works.
- **May a move back fail?** NOTES.md's open question happens just as it says. It's an exception to the
  ticket's "must hold", but I only saw it with degrees near 2^63.
- **May a divisor that's never used cost 20 times the time?** With g dense in x and 66,000 terms long,
  dividing g^2 by g takes 1.4 s, and by the list g, y^2 takes 28 s. The normal forms take 1.3 s and 31 s.
- **May a normal form need memory for each degree?** For x^100000000 and the ideal of one dense
  polynomial in x, it takes under 10 MB if that has 31 terms, and 1.6 GB if it has 32. At that rate,
  x^p for a 31-bit prime would need over 30 GB.
- **Should there be a way to stop a long basis or elimination?** Of 20,000 random systems with two to
  six short polynomials, about 50 took over 4 s to make, move and eliminate from in several ways. For
  a few, eliminating took milliseconds in one call, and over 4 s a variable at a time.

### What I tried

All of it went through the public calls, from a caller that isn't committed.
- 3,400 random systems: bases, eliminations and moved ideals against SymPy, and normal forms, division
  by lists and moved polynomials against a plain model. They had primes from 2 to 63 bits, exponents at
  the fields' edges, up to 70 unused variables, and shuffled rings.
- 1,200 rounds of long dense, sparse and tied polynomials, on one, two and four cores. Products, moves,
  quotients, derivatives and substitutions were checked by value or against a known answer. Three very
  large rounds reached my limit of 40 s.
- Reordering moves of random ideals, against making them afresh in the other ring, for both the answer
  and the time.
- 90,000 texts, some of them damaged, against a plain parser.
- Rings with no variables, names outside ASCII, degrees of 2^63 - 1, strong pseudoprimes, and which
  failure a move gives.
- The times of textbook ideals: minors, symmetric functions, resultants, implicit curves and surfaces,
  400 linear equations, and x^2 - x in 5,000 variables. The ideal of a general surface of degree 4 in
  two parameters, and that of an elliptic curve's points modulo 32003, hadn't finished after 60 s.

## 2027-01-08, a second review, at 987e232

The review above spent most of its time on ideals and moves, so this one looked at products, quotients,
powers and substitution. The code is the same, and I didn't repeat that review's bugs.

I found no wrong answer and no panic. I found four more cases of minutes of work where seconds would
do, and three of them break a promise in NOTES.md or README.md. Times are from an optimized build on
four cores. The prime is 32003, unless another is given.

### Bugs

**1. Six more terms make a dense product go from under a second to over seven minutes.**
- Input: in the variables a to f, let s be `1 + a + b + c + d + e + f`, and u be `s.power(15)`, which
  has 54,264 terms. Multiply `u.add(s.power(32003))` by u. That sum has just six terms more than u.
- Right answer: 2,273,376 terms, in seconds. Multiplying the two parts by u and adding takes 0.8 s.
  There are 2.9 billion pairs of terms, and NOTES.md promises a dense product of a few billion in well
  under 10 s. None of README.md's exceptions fits, since all but six terms are neighbors.
- What it did: it had no answer after 7 minutes, when I stopped it.
- A common factor does the same. With m = `a^1000*b^1000*c^1000*d^1000*e^1000*f^1000`, (u·u)·m takes
  0.6 s, and (u·m)·u had no answer after 9 minutes. For a quicker trial, let u be `s.power(10)`. Both
  products then take 3 s, where u·u takes 24 ms.

**2. Dividing one term by a dense polynomial takes a minute and a half, and a higher power takes 5 s.**
- Input: in (x, y), divide `x^1000` by g = `(x + y + 1)^62`, which has 2,016 terms.
- Right answer: a quotient of 441,330 terms and a remainder of 60,171, in about a second. That's 0.9
  billion pairs of terms, and NOTES.md promises a dense quotient of a few billion in well under 10 s.
  Adding g·(x + y + 1)^937 to the dividend gives the same remainder in 1 s, and `x^2200`, with five
  times the quotient, takes 5 s.
- What it did: it gave the right answer after 90 s. The normal form of `x^1000` by the ideal of g took
  97 s. In (x, y, z), `x^150` by `(x + y + z + 1)^20` took 76 s, and 0.8 s with a multiple added.

**3. A power of a three-term polynomial takes three minutes, where squaring by hand takes 3 s.**
- Input: modulo 100003, `ring.parse("x^7 + x + 1").power(50001)`. The power (p - 1) / 2 is a usual
  step in counting the points of the curve y^2 = x^7 + x + 1.
- Right answer: 349,990 terms, in seconds. Taking the power 3125, squaring it four times with
  `multiply`, and multiplying by the base takes 2.8 s. README.md warns of no slow powers of this size.
- What it did: it gave as many terms, and the right value at 2, after 193 s. Modulo 32003, its power
  16000 takes 19 s, while the power 16001 of `x^6 + x + 1` takes 0.15 s.

**4. Substituting a linear value takes cubic time, which README.md says it doesn't.**
- Input: in (x, y), substitute `x + y + 1` for x in 1 + x + x^2 + … + x^3000.
- Right answer: 4,504,501 terms, in a second or two. Substituting `x + 1` for x, and then `x + y` for
  x, gives an equal polynomial in 1.3 s. README.md warns of time in n^3 for an answer of n^2 terms, but
  says "Linear values and binomials don't have this cost".
- What it did: it gave the right answer after 104 s. With 2,000 powers it takes 30 s, so that's n^3.

### For the owner to decide

README.md allows the first three, and is silent on the last. Each could hurt a user.
- **May tied exponents cost 3,000 times the time?** Squaring (x·y + 1)^30000 takes 74 s, and squaring
  (x + 1)^30000 takes 25 ms. README.md says that such work goes term by term, but the only cost that it
  gives for that is 10 to 30 times.
- **May other substitutions stay cubic?** Putting `x^2 + x*y + y^2` for x in a sum of 2,000 powers
  takes 60 s, for 4 million terms.
- **Should more hopeless work be refused?** Modulo 2^61 - 1, `power` refuses (x + 1)^(2^40), but
  substituting `x + 1` in x^(2^40) was still running when I stopped it after 20 s. The power
  4,000,000,000 of `x + 1` ends the caller's program with "ran out of memory".
- **Should shifting a long polynomial be quicker?** Modulo 1000003, putting `x + 1` for x in
  1 + x + … + x^100000 takes 97 s. Doing it by halves, with the package's own calls, takes 3.4 s. I
  don't count it as a bug, since quadratic time is usual for this.

### What I tried

All of it went through the public calls, from a project that used `stet add` and isn't committed.
- 400 products of boxes, simplexes and homogeneous polynomials, with up to 133 million terms in the
  result. Each was checked by value, and divided back by both factors. All were right and quick.
- 2,400 more products, divisions with remainders, powers and substitutions, checked by value, by undoing
  them or by a second route. They had stray high terms, common factors up to degree 2^57 in each
  variable, coefficients all at p / 2 or p - 1, up to 200 unused variables, and primes from 2 to 63
  bits, on both sides of 2^16 and 2^40. Another 78 reached my limit of 5 s. I reran 13 of those, and
  the ones with stray terms or common factors led to bug 1.
- The peak memory of ten sparse products of a million terms or more, in 30 to 2,000 variables. None
  rose by more than a tenth beyond its result.
- 32 callers at once, sharing one polynomial, against the same calls made one at a time.
- The line and column of mistakes in a text of 100,000 lines, and README.md's three examples.
