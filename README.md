# packed_poly

This Stet package calculates with polynomials in many variables, whose coefficients are taken modulo
any prime below 2^63. It adds, multiplies, divides, differentiates and substitutes them, and it solves
systems of equations with Gröbner bases. It's meant for algebra programs whose polynomials may have
millions of terms, or degrees up to 2^63 - 1.

Add it to a project with `stet add PATH/TO/packed_poly algebra/packed_poly`.

## Calculating

A ring is a prime and the names of some variables. Every polynomial belongs to one.

```stet
import algebra/packed_poly { Ring }

fn main() {
  ring = Ring.new(101, ["x", "y"])
  f = ring.parse("x + y").power(2)
  Console.print("{f}")                                      // x^2 + 2*x*y + y^2
  Console.print("{f.derivative("x")}")                      // 2*x + 2*y
  Console.print("{f.substitute("y", ring.parse("x - 1"))}") // 4*x^2 - 4*x + 1

  division = f.divide(ring.parse("x - 1"))
  Console.print("{division.quotient}")                      // x + 2*y + 1
  Console.print("{division.remainder}")                     // y^2 + 2*y + 1
}
```

| To | Call |
|-|-|
| Make a ring | `Ring.new(prime, names)` |
| Make a polynomial | `ring.parse(text)`, `ring.polynomial(terms)`, `ring.variable(name)`, `ring.constant(n)` |
| Calculate | `f.add(g)`, `f.subtract(g)`, `f.scale(n)`, `f.multiply(g)`, `f.power(n)`, `f.divide(g)` |
| Divide by several | `f.divide_by_list(divisors)`, which gives `quotients` and a `remainder` |
| Make an ideal | `ring.ideal(polynomials)`, `ideal.eliminate(names)` |
| Ask about one | `ideal.basis()`, `ideal.normal_form(f)`, `ideal.contains(f)`, `ideal == other` |
| Move to another ring | `f.move_to(ring)`, `ideal.move_to(ring)` |
| Differentiate | `f.derivative(name)` |
| Substitute | `f.substitute(name, g)`, or `f.evaluate(numbers)` for all the variables at once |
| Look at one | `"{f}"`, `f == g`, `f.is_zero()`, `f.degree()`, `f.term_count()`, `f.term(at)`, `f.terms()` |

The higher total degree comes first, and ties go to the higher power of the ring's earliest variable.
That's graded lexicographic order, and `f.term(0)` is the leading term.

`parse` reads a sum of terms with no parentheses, and fails with a `ParseError`. The other calls fail
with a `Problem`, such as a zero divisor, polynomials from different rings, or a total degree over
2^63 - 1.

## Solving a system

An ideal is all that follows from some equations, each of which says that a polynomial is zero. Its
reduced Gröbner basis is worked out once, when it's made. To solve a system, eliminate all the
unknowns but one, and put each root of what's left back in.

```stet
import algebra/packed_poly { Ring }

fn main() {
  ring = Ring.new(101, ["x", "y"])
  system = ring.ideal([ring.parse("x^2 + y^2 - 5"), ring.parse("x*y - 2")])
  Console.print("{system.contains(ring.parse("x^2 + 2*x*y + y^2 - 9"))}") // true
  Console.print("{system.normal_form(ring.parse("x^3"))}")                // 5*x - 2*y

  in_y = system.eliminate(["x"]).basis()[0]
  Console.print("{in_y}")                                                 // y^4 - 5*y^2 + 4
  for y in 0..101 {
    if in_y.evaluate([0, y]) != 0 { continue }
    solution = ring.ideal(system.basis() + [ring.parse("y - {y}")])
    Console.print("{solution.basis()}")
  }
}
```

The loop prints `[x - 2, y - 1]`, `[x - 1, y - 2]`, `[x + 1, y + 2]` and `[x + 2, y + 1]`.

To keep just the solutions whose x is a number modulo the prime p, add x^p - x to the system. If a
system has finitely many solutions, adding a polynomial or finding a normal form takes time by the
exponents' digits, and not by their size.

## Moving to another ring

`move_to` matches variables by name. The other ring needs the same prime, and every variable that's
in the polynomial's terms or the ideal's basis. It may have others too. This adds a helper variable
to leave out the solution where x is 1, and then gets rid of it.

```stet
import algebra/packed_poly { Ring }

fn main() {
  (ring, wider) = (Ring.new(101, ["x", "y"]), Ring.new(101, ["x", "y", "t"]))
  system = ring.ideal([ring.parse("x^2 + y^2 - 5"), ring.parse("x*y - 2")])
  helped = wider.ideal(system.move_to(wider).basis() + [wider.parse("x*t - t - 1")])
  rest = helped.eliminate(["t"]).move_to(ring)
  Console.print("{rest.basis()}") // [x^2 + x - 2*y - 4, x*y - 2, y^2 - x + 2*y - 1]
}
```

A move is quick if the variables that are used keep their order, wherever others come and go.
Otherwise a polynomial's terms are sorted again, and an ideal's basis is worked out again. That fails
if a step needs a degree over 2^63 - 1, even on the way back to the first ring.

## What's proved

The proofs cover single steps, and when a call is refused. That a whole sum, product, quotient, basis
or move is right is only tested. Unless it says otherwise, a proof is about the calls that return.

Two gaps run through this list:
- The tuned loops do some arithmetic on keys and coefficients for themselves. It's only tested that
  they follow the laws below.
- The proofs rely on the code that finds a polynomial's degree, tells whether two rings are the same,
  and looks up a variable by its name. That code is only tested.

A term's *key* is the integer that its degree and exponents are packed in. Each has a *field* of it,
whose top bit is a *guard* that catches a carry or a borrow.

**Keys.** These laws hold for any number of words, and for fields of any width.
- Packing, unpacking, widening and narrowing keep every exponent, if the fields can hold the degree.
- Adding two keys adds each exponent, and none spills, if the fields can hold the product's degree.
- The subtraction test passes exactly when no exponent is larger than the other term's, and the
  difference is then the quotient's key.
- Keys are in graded lexicographic order, and a term has only one key for each width of field.
- In one word, a guard is set exactly when its field is too large, and a least common multiple has
  the larger of each two exponents.

**The choice of width.** The fields that are chosen for a list of terms, a product or a power can
hold its degree. When a substitution raises degrees, the degree that it asks for covers every term.
The widths along the way in adding, reading, dividing, substituting and moving are only tested. A
division in a basis asks for wider fields exactly when a product's degree wouldn't fit. Finding its
factors' degrees, packing a basis's keys, and the squaring that may stand in for it are only tested.

**The choice of divisor.** The search through a list of leading keys returns the first that passes the
subtraction test, and returns none only if none does. The division around it is only tested.

**Moves.**
- A move to a ring with another prime always fails, as mixing rings does.
- Each variable that's used is matched with the one of its name, and the matching fails exactly when
  the other ring lacks one. Finding which are used, and which missing one is named, are only tested.
- A moved key has its degree and each exponent in the right field, and nothing else, if the fields are
  wide enough and no two variables share one. It's only tested that a move meets those conditions.

That a move keeps every term and coefficient, and when an ideal can keep its basis, are only tested.

**Blocks.** Along each axis of a block, two digits add with no carry, and a digit is read from just
its own field, if the exponents are within the axis's bounds. Finding those bounds, joining digits
into a slot, and turning a slot back into a key are only tested. So are the positions of strips, and
all that's done with clusters.

**Sums in floats.** Coefficients are split into limbs so that no sum of their products can pass 2^53,
in any order, if it has each coefficient at most once. It's assumed that floats are exact on whole
numbers up to there, as IEEE 754 says. That the tiles form just those sums, and that the limbs are
put back together rightly, are only tested.

**Coefficients.** Adding or multiplying two numbers, and negating, raising or inverting one, give the
exact answer modulo a prime. So does each step of a running sum of 128-bit products, and the quick way
of multiplying many numbers by one. Raising, inverting and the primality test never panic on valid
arguments.

**Refusals.** These calls fail in just these cases:
- `multiply`, for different rings or a degree over 2^63 - 1.
- `power`, for a negative exponent, a degree over 2^63 - 1 or a power that's too long.
- `divide` and `divide_by_list`, for different rings or a zero divisor.
- `normal_form` and `contains`, for different rings.

`ideal` never accepts a polynomial from another ring. The check on a term's exponents passes exactly
when there's one for each variable, none is negative, and they add up to at most 2^63 - 1. Which
`Problem` these give, and all other refusals but those under Moves, are only tested.

## What's checked as it runs

The package panics if one of these fails, which would take a bug.
- No term of a page is zero, repeated or out of order, or has a guard set, and every coefficient is
  below the prime. It's proved that this check misses none of those. Each page also has to be below
  the one before it.
- The fields can hold the degree, before a polynomial or a basis changes its layout, before a product of
  blocks, and before a quotient's product is subtracted.
- No divisor's leading term divides a term of the remainder that a method of division has made, or
  of a normal form.
- Each finished sum of floats is within 2^53.

## What's only tested

It's only tested that an operation on whole polynomials gives the right answer. That includes the
rule that the quotients times their divisors, plus the remainder, are the original, all the rules
about bases and elimination, and that a move keeps values and can be undone. The primality test's
answers, and all that's said here about time and memory, are only tested too.

So is the rule that a valid calculation never stops the program. `stet add` reports about 1,000
run-time tests that aren't proved to pass, most of them on indexes and on residues being below the
prime. About 25 loops aren't proved to end.

- Each calculation is compared with a plain model that packs nothing, on random polynomials and small
  systems, among unused variables, and at degrees that just fill a field. Printing and reading are
  compared with a plain printer and a plain parser.
- Each method of multiplying and dividing is also called by name, and so is squaring. They're tested
  wherever the thresholds that choose among them are.
- Eliminations are checked by linear algebra and by substituting, high powers by their values at a
  system's known solutions, and large bases by known answers and by every pair of their members.
- Each operation is run on a million terms or more, and checked by a formula, by its value at a point,
  or by undoing it. Large calculations have to agree on 1, 2, 3, 4 and 16 cores.
- Dense products and quotients, substitutions, high powers, large systems and moves have limits on
  their CPU time or their steps.
- About 90 products of set and random shapes have their memory measured, each in a process of its own.
  The runtime's own memory varies, so a reading that's over by at most 2 MB is taken again.

## Slow work

**Nothing stops long work,** and there's no size limit to set. A calculation's steps and its result
have to fit in memory, or it may stop your program. A short input can ask for a huge answer, as x^n
divided by x - 1 does with its n terms, so check the degrees of input that you don't trust.

Just one kind of hopeless work is refused. If a polynomial has two or more terms, and the exponent has
a digit of 2^40 or more in base p, `power` fails with "the power is too long to work out".
`substitute` has no such refusal.

These are the kinds of work that are known to be slow.

**Systems**
- Some short systems take very long, or more memory than you have, whether you make the ideal,
  eliminate from it or reorder its variables. Eliminating x and y from x^9·y + z^7 + y - 1,
  y^9·z + x^8 + z - 2 and z^9·x + y^7 + x - 3 takes 24 s, and one more variable can make a system ten
  or a hundred times slower.
- Eliminating both parameters from a bicubic surface patch takes over 15 s.
- The ideal of all 5,050 products of two of 100 variables, squares included, takes over 15 s.
- A high power may take a step for each degree, or more, if the solutions are infinitely many, as with
  the normal form of x^n by x^2 + y^2 - 1. It may also if they're only finite because of that power, as
  with x·y - 1 and x^n, if the basis has huge degrees itself, or if variables are being eliminated.
- With finitely many solutions, a high power's time still grows with the square of their number, or
  faster, and with the number of high terms. It can be three times a plain division's where squaring
  would take about as long.

**Products, powers and quotients**
- (x^7 + x + 1)^50001 modulo 100003 takes over 15 s, though it takes 4 s if you square repeatedly with
  `multiply`.
- Work goes term by term at any length if few terms are neighbors in the term order. That happens if
  the exponents are tied together, so squaring (x·y + 1)^30000 takes over 15 s. It also happens if they
  go in large, uneven steps, and it can if the two factors are long in different variables.
- Division by a list of two or more goes term by term on one core. If g is dense in x and has 66,000
  terms, dividing g^2 by the list g, y^2 takes over 15 s, where g alone takes 1 to 3 s.
- `divide` and `divide_by_list` take a step for each term of the quotient, however high a power is.
- In several variables, a dense product can take up to about ten times as long once a factor passes
  131,072 terms, if the prime is small. So can one in a dozen variables or more.
- Stray terms or a common factor make a dense product or quotient take up to about three times as
  long. It may go term by term if a factor has over 1,024 strays, if they're a tenth of its terms or
  more, or if both factors have several dense parts that are far apart.
- A dense product may go term by term, at 10 to 30 times the cost for each pair, if a factor has under
  32 terms or there are under 2^23 pairs. The same goes for a divisor of under 32 terms, or a division
  that's short. At a million terms these take about a second at most, or a few for a quotient.

**Substitutions**
- Putting x + 1 for x in a sum of 100,000 powers, modulo 1000003, takes over 15 s.
- Substituting for n powers can take time in n^3 when the answer has only n^2 terms. Putting
  x^2 + x·y + y^2 for x in 1,000 powers takes 7 s.
- A linear value has that cost if each power of x comes with another term, as in (x·y + 1)^1000, which
  takes 9 s for x + y + 1. It also does if the polynomial has n^2 terms itself, where n = 3,000 takes
  4 s. It doesn't in a sum of powers of x, in a few such sums times other terms, or in a homogeneous
  polynomial in x and one of the value's variables.

## Usual times

These are from four cores of a shared Xeon, and vary by half from run to run. Large calculations use
all the cores, but a basis mostly uses one. Set `STET_CORES` to use fewer. K(n) is Katsura's system, in
n + 1 variables. To measure these and more, run `stet build bench/main.stet -o tmp/bench && tmp/bench`.

| Work | Modulo 32003 | Modulo a 63-bit prime |
|-|-:|-:|
| A product of factors that have 1 to 60 terms | 6 µs | 6 µs |
| A dense product, of 10,626 terms by as many | 6 ms | 15 ms |
| Dividing it back | 12 ms | 21 ms |
| A sparse product that has 5.8 million terms | 21 ms | 30 ms |
| Dividing it back | 25 ms | 35 ms |
| Squaring 66,000 terms in one variable | 0.2 s | 1 s |
| Dividing it back | 1 s | 3 s |
| Substituting x + y + 1 for x in a sum of 3,000 powers | 1.5 s | 1.5 s |
| Printing 1.1 million terms, or reading them back | 14 ms | 17 ms |
| Moving them to a ring with one more variable | 20 ms | 20 ms |
| The basis of K(8) | 0.8 s | 1.4 s |
| Eliminating all but one variable from K(7) | 0.7 s | 1.1 s |
| Adding u0^p - u0 to K(7) | 0.2 s | 0.4 s |

## How it works

With three variables, x^3·y^2·z has the key `0x0006_0003_0002_0001`: the degree, and then each
exponent. So multiplying terms is an addition, testing divisibility is a subtraction, and comparing
terms is comparing integers. No exponent can exceed the degree, so a calculation knows how wide its
fields have to be. When they no longer fit in one word, the key gets more words.

A term takes 16 bytes while its key is one word, or 10 in a long polynomial whose prime is below 2^16.
Results are stored in pages, so they aren't copied as they grow. A product of a million terms or more
usually needs at most a tenth beyond its result, and rule 6 in NOTES.md gives the exact limits.

Products and quotients are merged through a heap. Where terms share their degree and their first
exponents, the heap takes a whole *block* of them as one entry, and their products are added up in a
small table. Long dense factors are cut into *strips* instead, which each cover a fixed range of the
possible terms. The densest of either are multiplied in *tiles*, which are vectors of floats. A dense
factor that has stray terms or a common factor is first sorted into *clusters*, which are boxes of
exponents that are far apart. Work that has nothing to merge needs no heap.

A basis is found by Buchberger's algorithm, with Gebauer and Möller's criteria and the sugar strategy.
A slow division, in a normal form or a step of a basis, takes turns with repeated squaring, and the
first to finish gives the answer.

## Where things are

- packed_poly.stet has all the public calls, and internals/ has the code behind them. Start there with
  multiplication.stet, division.stet, substitution.stet, normal_form.stet or groebner.stet, which
  choose among the methods in the other files.
- proved.stet has the laws about keys. The other claims are in the functions that they're about, and
  internals/proofs/ and proofs/ have steps of their proofs.
- tests/ tests the public calls, and has the plain model. Each .tests file in internals/ tests the
  module beside it.
- test/ has the scripts that run large inputs and measure time and memory. Its shell scripts build the
  programs in test/optimized/, and test/support/ has the helpers that scripts and tests share.
- slow/optimized.sh runs the largest inputs and many more random ones, which can take 15 minutes.
- demo/ has a longer example: `stet build demo/main.stet -o tmp/demo && tmp/demo`.

`stet prove --thorough` checks the proofs, and `stet test --thorough --scripts` runs every test but the
slow script.
