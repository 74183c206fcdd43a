# packed_poly

Polynomials in many variables, with coefficients modulo any prime below 2^63. Each term's exponents
and total degree are packed into one integer, so multiplying terms is an addition, testing
divisibility is a subtraction, and comparing terms is comparing integers.

Add it to a project with `stet add PATH/TO/packed_poly algebra/packed_poly`.

```stet
import algebra/packed_poly { Ring }

fn main() {
  ring = Ring.new(101, ["x", "y"])
  f = ring.parse("x + y").power(2)
  Console.print("{f}")                                      // x^2 + 2*x*y + y^2
  Console.print("{f.derivative("x")}")                      // 2*x + 2*y
  Console.print("{f.substitute("y", ring.parse("x - 1"))}") // 4*x^2 - 4*x + 1

  division = f.divide(ring.parse("x - 1"))
  Console.print("{division.quotient}")                      // x + 2*y + 1
  Console.print("{division.remainder}")                     // y^2 + 2*y + 1
}
```

There's a longer demo: `stet build demo/main.stet -o tmp/demo && tmp/demo`.

| To | Call |
|-|-|
| Make a ring | `Ring.new(prime, names)` |
| Make a polynomial | `ring.parse(text)`, `ring.polynomial(terms)`, `ring.variable(name)`, `ring.constant(n)` |
| Calculate | `f.add(g)`, `f.subtract(g)`, `f.scale(n)`, `f.multiply(g)`, `f.power(n)`, `f.divide(g)` |
| Divide by several | `f.divide_by_list(divisors)`, which gives `quotients` and a `remainder` |
| Make an ideal | `ring.ideal(polynomials)`, `ideal.eliminate(names)` |
| Ask about one | `ideal.basis()`, `ideal.normal_form(f)`, `ideal.contains(f)`, `ideal == other` |
| Move to another ring | `f.move_to(ring)`, `ideal.move_to(ring)` |
| Differentiate | `f.derivative(name)` |
| Substitute | `f.substitute(name, g)`, or `f.evaluate(numbers)` for all the variables at once |
| Look at one | `"{f}"`, `f == g`, `f.is_zero()`, `f.degree()`, `f.term_count()`, `f.term(at)`, `f.terms()` |

Terms are in graded lexicographic order, so `f.term(0)` is the leading term. `parse` reads a sum of
terms with no parentheses, and fails with a `ParseError`. The other calls fail with a `Problem`, such
as a zero divisor, polynomials from different rings, or a total degree over 2^63 - 1.

A calculation's steps have to fit in memory, as well as its result, or it may stop your program.
There's no size limit to set, and a short input can ask for a huge answer: x^n divided by x - 1 has
n terms. So check the degrees of input that you don't trust.

One kind of hopeless work is refused at once. If a polynomial has two or more terms, and the exponent
has a digit of 2^40 or more when it's written in base p, the prime, then `power` fails with "the
power is too long to work out". `substitute` has no such refusal.

## Solving a system

An ideal is all that follows from some equations, each of which says that a polynomial is zero. Its
reduced Gröbner basis is worked out once, when it's made. To solve a system, eliminate all the
unknowns but one, and put each root of what's left back in.

```stet
import algebra/packed_poly { Ring }

fn main() {
  ring = Ring.new(101, ["x", "y"])
  system = ring.ideal([ring.parse("x^2 + y^2 - 5"), ring.parse("x*y - 2")])
  Console.print("{system.contains(ring.parse("x^2 + 2*x*y + y^2 - 9"))}") // true
  Console.print("{system.normal_form(ring.parse("x^3"))}")                // 5*x - 2*y

  in_y = system.eliminate(["x"]).basis()[0]
  Console.print("{in_y}")                                                 // y^4 - 5*y^2 + 4
  for y in 0..101 {
    if in_y.evaluate([0, y]) != 0 { continue }
    solution = ring.ideal(system.basis() + [ring.parse("y - {y}")])
    Console.print("{solution.basis()}")
  }
}
```

The loop prints `[x - 2, y - 1]`, `[x - 1, y - 2]`, `[x + 1, y + 2]` and `[x + 2, y + 1]`.

To keep just the solutions whose x is a number modulo the prime p, add x^p - x to the system. If a
system has finitely many solutions, that takes time by the exponent's digits and not by its size, up
to 2^63 - 1. So does a normal form. Each bit costs a product or two of normal forms, so the time also
grows with the square of the number of solutions, or faster, and with the number of high terms.

**Some short systems take very long,** or more memory than you have, and there's no limit that stops
them. Eliminating x and y from x^9·y + z^7 + y - 1, y^9·z + x^8 + z - 2 and z^9·x + y^7 + x - 3 takes
24 s, and one more variable can make a system ten or a hundred times slower. High powers may still take
a step for each degree, or more, in these cases:
- The solutions are infinitely many, as with the normal form of x^n by x^2 + y^2 - 1.
- They're only finite because of the high power itself, as with x·y - 1 and x^n, or with a curve and
  x^p - x.
- The basis has huge degrees itself, so that normal forms have a huge number of terms.
- A quotient is wanted, as in `divide` and `divide_by_list`, or variables are being eliminated.

These are from the same machine as the times below, and use one core. K(n) is Katsura's system, in
n + 1 variables. `tmp/bench systems` measures them.

| Work | Members | Modulo 32003 | Modulo a 63-bit prime |
|-|-:|-:|-:|
| The basis of the cyclic system in six variables | 70 | 15 ms | 15 ms |
| In seven variables | 425 | 1.4 s | 2.2 s |
| The basis of K(7) | 128 | 90 ms | 110 ms |
| Of K(8) | 256 | 0.8 s | 1.4 s |
| Eliminating all but one variable from K(5) | 1 | 3 ms | 4 ms |
| From K(7) | 1 | 0.7 s | 1.1 s |
| Adding u0^p - u0 to K(7) | 9 or 8 | 0.2 s | 0.4 s |
| Dividing 1.1 million terms by three short polynomials | | 0.5 s | 0.8 s |

## Moving to another ring

`move_to` matches variables by name. The other ring needs the same prime, and every variable that's
in the polynomial's terms or the ideal's basis. It may have others too. This adds a helper variable
to leave out the solution where x is 1, and then gets rid of it.

```stet
import algebra/packed_poly { Ring }

fn main() {
  (ring, wider) = (Ring.new(101, ["x", "y"]), Ring.new(101, ["x", "y", "t"]))
  system = ring.ideal([ring.parse("x^2 + y^2 - 5"), ring.parse("x*y - 2")])
  helped = wider.ideal(system.move_to(wider).basis() + [wider.parse("x*t - t - 1")])
  rest = helped.eliminate(["t"]).move_to(ring)
  Console.print("{rest.basis()}") // [x^2 + x - 2*y - 4, x*y - 2, y^2 - x + 2*y - 1]
}
```

A move is quick if the variables that are used keep their order, wherever others come and go.
Otherwise a polynomial's terms are sorted again, and an ideal's basis is worked out again. That's
like making the ideal: it can take very long, and it fails if a step needs a degree over 2^63 - 1,
even on the way back to the first ring. `tmp/bench moves` measures these, with either size of prime.

| Moving | To a ring with a helper | To the variables in reverse |
|-|-:|-:|
| 1.1 million terms in eight variables | 20 ms | 0.4 s |
| The ideal of K(8) | 2 ms | 2 s |

## How it works

With three variables, x^3·y^2·z is the word `0x0006_0003_0002_0001`: the degree, and then each
exponent. The top bit of each field is a guard, which catches a carry or a borrow. No exponent can
exceed the degree, so a calculation knows before it starts how wide its fields have to be. When
they no longer fit in one word, the integer gets more words.

Products and quotients are merged through a heap, which has an entry for each term of the shorter
factor. Where terms share their degree and their first exponents, the heap takes a whole block of
them as one entry, and the products that land in one block of the result are added up in a small
table. Long dense factors are cut into strips instead, which each cover a fixed range of the possible
terms, so their tables are small at any length. A long divisor's quotient is usually found first,
from just the terms that its leading term divides, and its product is then subtracted. Large
calculations use all the cores, and give the same answers on any number of them. Set `STET_CORES` to
use fewer.

Where a dense factor has a common factor or stray terms, its terms are sorted into clusters, which are
boxes of exponents that are far apart. Each pair of long clusters is multiplied in strips of its own,
and those products are merged with the strays' as they're made. A division finds each cluster's
quotient in the same way. A linear value is substituted in two steps, such as x + 1 and then x + y, if
the first step merges many terms.

Division by a list of two or more goes term by term on one core, and adds up the products that it
still has to subtract in a hash table. A basis is found by Buchberger's algorithm, with Gebauer and
Möller's criteria and the sugar strategy. Its keys have fields for just the variables that the system
uses, and one more on top for the degree in those that are being eliminated. A step that outgrows its
fields is begun again in wider ones. A slow division, in a normal form or a step of a basis, takes
turns with repeated squaring, and the first to finish gives the answer. Where both take about as long,
that can cost three times the division's time.

A term takes 16 bytes while its exponents fit in one word, or 10 in a long polynomial whose prime is
below 2^16. Results are stored in pages, so they aren't copied as they grow. On up to four cores, a
product of a million terms or more needs at most a tenth beyond its result. Smaller results and
further cores may also take half a megabyte for each core. A dense product may take 6 MB besides, and
a widened copy of a factor that has up to 131,072 terms. NOTES.md gives one exception, for two very
long factors whose exponents go in uneven steps.

A dense product or quotient takes time in proportion to its pairs of terms. These steps are left,
where similar work gets slower:
- In several variables, a product can take up to about ten times as long once a factor passes
  131,072 terms, if the prime is small. So can one in a dozen variables or more.
- Stray terms or a common factor make a product or a quotient take up to about three times as long.
  It may go term by term if a factor has over 1,024 strays, if they're a tenth of its terms or more, or
  if both factors have several dense parts that are far apart.
- A dense product may go term by term, at 10 to 30 times the cost for each pair, if a factor has under
  32 terms or there are under 2^23 pairs. The same goes for a divisor of under 32 terms, or a division
  that's short. At a million terms these take about a second at most, or a few for a quotient.
- Work goes term by term at any length if few terms are neighbors in the term order. That happens if
  the exponents go in large, uneven steps, or are tied together as in powers of x·y. It can also
  happen when the two factors are long in different variables.
- Substituting for n powers can take time in n^3 when the answer has only n^2 terms, as putting
  x^2 + x·y + y^2 for x does: 1,000 powers take 7 s. A linear value doesn't have this cost in a sum of
  powers of x, in a few such sums times other terms, or in a homogeneous polynomial in x and one of
  the value's variables. It does if each power of x comes with another term, as in (x·y + 1)^1000,
  which takes 9 s for x + y + 1. It also does if the polynomial has n^2 terms itself, where n = 3,000
  takes 4 s.

These times are from four cores of a shared Xeon, and vary by half from run to run. To measure your
own, run `stet build bench/main.stet -o tmp/bench && tmp/bench`.

| Work | Modulo 32003 | Modulo a 63-bit prime |
|-|-:|-:|
| A dense product, of 10,626 terms by as many | 6 ms | 15 ms |
| Dividing it back | 12 ms | 21 ms |
| Squaring 66,000 terms in one variable | 0.2 s | 1 s |
| Dividing it back | 1 s | 3 s |
| A million terms times 2,000, in one variable | 0.08 s | 0.4 s |
| Dividing it back | 1.5 s | 3 s |
| A sparse product that has 5.8 million terms | 21 ms | 30 ms |
| Dividing it back | 25 ms | 35 ms |
| Substituting x + 1 for x in it | 80 ms | 120 ms |
| Squaring 54,264 terms in six variables, with a common factor in one | 1.2 s | 3 s |
| Dividing it back | 1.5 s | 3.5 s |
| Dividing x^1000 by (x + y + 1)^62 | 1 s | 2 s |
| Substituting x + y + 1 for x in a sum of 3,000 powers | 1.5 s | 1.5 s |
| A product of 1,000 terms by as many, in 20 variables | 6 ms | 6 ms |
| The 17th power of a sum, which has 1.1 million terms | 1.5 ms | 1.5 ms |
| Printing that, or reading it back | 14 ms | 17 ms |
| A product of factors that have 1 to 60 terms | 6 µs | 6 µs |

## What's proved

The proofs cover single steps, and when a call is refused. That a whole sum, product, quotient, basis
or move is right is only tested. Unless it says otherwise, a proof is about the calls that return.

Two gaps run through this list:
- The tuned loops do some arithmetic on keys and coefficients for themselves. It's only tested that
  they follow the laws below.
- The proofs rely on the code that finds a polynomial's degree, tells whether two rings are the same,
  and looks up a variable by its name. That code is only tested.

A term's *key* is the integer that its degree and exponents are packed in.

**Keys of any number of words,** with fields of any width (proved.stet and internals/layout.stet):
- Packing, unpacking, widening and narrowing keep every exponent, if the fields can hold the degree.
- Adding two keys adds each exponent, and none spills, if the fields can hold the product's degree.
- The subtraction test passes exactly when no exponent is larger than the other term's, and the
  difference is then the quotient's key.
- Keys are in graded lexicographic order, and a term has only one key for each width of field.
- In one word, a guard is set exactly when its field is too large, and a least common multiple has
  the larger of each two exponents.

**The choice of width.** The fields that are chosen for a list of terms, a product or a power can
hold its degree. When a substitution raises degrees, the degree that it asks for covers every term.
The widths along the way in adding, reading, dividing, substituting and moving are only tested. A step
of a basis asks for wider fields exactly when a product's degree wouldn't fit. Finding its factors'
degrees, and packing a basis's keys, are only tested.

**The choice of divisor.** The search through a list of leading keys returns the first that passes the
subtraction test, and returns none only if none does. The division around it is only tested.

**Moves.**
- A move to a ring with another prime always fails, as mixing rings does.
- Each variable that's used is matched with the one of its name, and the matching fails exactly when
  the other ring lacks one. Finding which are used, and which missing one is named, are only tested.
- A moved key has its degree and each exponent in the right field, and nothing else, if the fields are
  wide enough and no two variables share one. It's only tested that a move meets those conditions.

That a move keeps every term and coefficient, and when an ideal can keep its basis, are only tested.

**Blocks.** Along each axis of a block, two digits add with no carry, and a digit is read from just
its own field, if the exponents are within the axis's bounds. Finding those bounds, joining digits
into a slot, and turning a slot back into a key are only tested. So are the positions of strips, and
all that's done with clusters.

**Sums in floats.** Coefficients are split into limbs so that no sum of their products can pass 2^53,
in any order, if it has each coefficient at most once. It's assumed that floats are exact on whole
numbers up to there, as IEEE 754 says. That the tiles form just those sums, and that the limbs are
put back together rightly, are only tested.

**Coefficients.** Adding or multiplying two numbers, and negating, raising or inverting one, give the
exact answer modulo a prime. So does each step of a running sum of 128-bit products, and the quick way
of multiplying many numbers by one. Raising, inverting and the primality test never panic on valid
arguments.

**Refusals.** These calls fail in just these cases:
- `multiply`, for different rings or a degree over 2^63 - 1.
- `power`, for a negative exponent, a degree over 2^63 - 1 or a power that's too long.
- `divide` and `divide_by_list`, for different rings or a zero divisor.
- `normal_form` and `contains`, for different rings.

`ideal` never accepts a polynomial from another ring. The check on a term's exponents passes exactly
when there's one for each variable, none is negative, and they add up to at most 2^63 - 1. Which
`Problem` these give, and all other refusals but those under Moves, are only tested.

## What's checked as it runs

The package panics if one of these fails, which would take a bug.
- No term of a page is zero, repeated or out of order, or has a guard set, and every coefficient is
  below the prime. It's proved that this check misses none of those. Each page also has to be below
  the one before it.
- The fields can hold the degree, before a polynomial or a basis changes its layout, before a product of
  blocks, and before a quotient's product is subtracted.
- No divisor's leading term divides a term of the remainder that a method of division has made, or
  of a normal form.
- Each finished sum of floats is within 2^53.

## What's only tested

It's only tested that an operation on whole polynomials gives the right answer. That includes the
rule that the quotients times their divisors, plus the remainder, are the original, and all the rules
about bases and elimination, and that a move keeps values and can be undone. So are the primality
test's answers.

It's also only tested that a valid calculation never stops the program. `stet add` reports about 1,000
guards that aren't proved, most of them on indexes and on residues being below the prime. About 25
loops aren't proved to end, and half of those are in division.
- Each calculation is compared with a plain model that packs nothing, on random polynomials, and at
  degrees that just fill a field or are just too large for it.
- The model checks both rules of division. Every method of dividing is called by name and has to give
  that answer, wherever the thresholds that choose among them are.
- Division by a list, normal forms and the bases of small systems are compared with the model's, whose
  Buchberger's algorithm leaves out no pair. Other lists for the same ideal have to give the same basis.
- In random systems whose solutions are known, normal forms and added polynomials of degrees up to
  2^63 - 1 have limits on their steps, and have to be right at each solution. Squaring is also called
  by name, and compared with the model.
- What's left by an elimination has to be in the ideal and free of the named variables. It has to
  contain every such polynomial of a low degree, as found by linear algebra, and to agree with
  substituting where a variable has been solved for.
- The cyclic system in six variables, K(7) and eliminations from K(5) have known answers modulo 32003,
  and limits on their CPU time, also with a 63-bit prime. Every pair in the first two bases is checked.
- Moved polynomials and ideals are compared with the model's, in rings whose variables are added,
  dropped and shuffled. They have to move back, and a polynomial has to keep its value. Moving K(8)
  and a million terms have limits on their CPU time.
- Products are made term by term, in blocks with each number of axes, in strips, in tiles and by
  clusters, whichever would be quickest. Tiles are tried on sums just either side of 2^53.
- Dense polynomials that fill their fields have to give the model's answers in rings of many sizes,
  wherever the unused variables stand. Among thousands of variables, small products and quotients
  may use at most eight times the product's memory.
- Printing and reading are compared with a plain printer and a plain parser. Terms of very different
  lengths are printed under a memory limit, and zero terms of huge degrees are read under one.
- Each operation is run on a million terms or more, and on long random polynomials. It's checked by a
  formula, by its value at a point, or by undoing it.
- Large calculations have to give the same answers with `STET_CORES` at 1, 2, 3, 4 and 16. No more
  threads are started than the machine has cores.
- Ten products of a million terms or more are each measured in a process of their own, on one, two
  and four cores. They may use a tenth more memory than their results, and the dense ones 6 MB
  besides. Another 70, mostly of random shapes, are held to the limits above on four cores. Since the
  runtime's own memory varies, a reading that's over by at most 2 MB is taken once more. If the runtime
  took a huge page during such a reading, that doesn't count as a try: the heap is padded to move that
  page, up to 20 times.
- Long dense products and their quotients have limits on their CPU time, in three set shapes and 12
  random ones. So do 11 random ones with common factors and stray terms, which are also held to the
  limits on memory, and ten long quotients of short dividends.
- For seven values, substituting in a sum may take at most 32 times the steps that its terms do. Six
  linear values have a limit on their steps that cubic time would exceed.
- The calculations in test/optimized/known_answers.stet have limits on their CPU time and memory.

`stet test --thorough --scripts` runs all of those, and only optimizes the longest dense work and the
large systems and moves.
slow/optimized.sh runs the largest inputs, 900 more random rounds and 950 more measured products in
optimized builds.
