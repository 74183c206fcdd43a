# packed_poly

Polynomials in many variables, with coefficients modulo any prime below 2^63. Each term's exponents
and total degree are packed into one integer, so multiplying terms is an addition, testing
divisibility is a subtraction, and comparing terms is comparing integers.

Add it to a project with `stet add PATH/TO/packed_poly algebra/packed_poly`.

```stet
import algebra/packed_poly { Ring }

fn main() {
  ring = Ring.new(101, ["x", "y"])
  f = ring.parse("x + y").power(2)
  Console.print("{f}")                                      // x^2 + 2*x*y + y^2
  Console.print("{f.derivative("x")}")                      // 2*x + 2*y
  Console.print("{f.substitute("y", ring.parse("x - 1"))}") // 4*x^2 - 4*x + 1

  division = f.divide(ring.parse("x - 1"))
  Console.print("{division.quotient}")                      // x + 2*y + 1
  Console.print("{division.remainder}")                     // y^2 + 2*y + 1
}
```

There's a longer demo: `stet build demo/main.stet -o tmp/demo && tmp/demo`.

| To | Call |
|-|-|
| Make a ring | `Ring.new(prime, names)` |
| Make a polynomial | `ring.parse(text)`, `ring.polynomial(terms)`, `ring.variable(name)`, `ring.constant(n)` |
| Calculate | `f.add(g)`, `f.subtract(g)`, `f.scale(n)`, `f.multiply(g)`, `f.power(n)`, `f.divide(g)` |
| Differentiate | `f.derivative(name)` |
| Substitute | `f.substitute(name, g)`, or `f.evaluate(numbers)` for all the variables at once |
| Look at one | `"{f}"`, `f == g`, `f.is_zero()`, `f.degree()`, `f.term_count()`, `f.term(at)`, `f.terms()` |

Terms are in graded lexicographic order, so `f.term(0)` is the leading term. `parse` reads a sum of
terms with no parentheses, and fails with a `ParseError`. The other calls fail with a `Problem`, such
as a zero divisor, polynomials from different rings, or a total degree over 2^63 - 1.

Nothing limits the size of a result, and a short input can ask for a huge one: x^n divided by x - 1
has n terms. So check the degrees of input that you don't trust.

## How it works

With three variables, x^3·y^2·z is the word `0x0006_0003_0002_0001`: the degree, and then each
exponent. The top bit of each field is a guard, which catches a carry or a borrow. No exponent can
exceed the degree, so a calculation knows before it starts how wide its fields have to be. When
they no longer fit in one word, the integer gets more words.

Products and quotients are merged through a heap, which has an entry for each term of the shorter
factor. Where terms share their degree and their first exponents, the heap takes a whole block of
them as one entry, and the products that land in one block of the result are added up in a small
table. A long divisor's quotient is usually found first, from just the terms that its leading term
divides, and its product is then subtracted. Large calculations use all the cores, and give the same
answers on any number of them. Set `STET_CORES` to use fewer.

A term takes 16 bytes while its exponents fit in one word, or 10 in a long polynomial whose prime is
below 2^16. Results are stored in pages, so they aren't copied as they grow. Beyond its result, a
product needs some working space for each core, and up to 3 MB for the tables of dense factors. On
four cores, the million-term products in test/million_terms.stet peak at under 8% more memory than
their terms take.

These times are from four cores of a shared Xeon, and vary by half from run to run. To measure your
own, run `stet build bench/main.stet -o tmp/bench && tmp/bench`.

| Work | Modulo 32003 | Modulo a 63-bit prime |
|-|-:|-:|
| A dense product, of 10,626 terms by as many | 6 ms | 15 ms |
| Dividing it back | 12 ms | 21 ms |
| A sparse product that has 5.8 million terms | 21 ms | 30 ms |
| Dividing it back | 25 ms | 35 ms |
| Substituting x + 1 for x in it | 80 ms | 120 ms |
| A product of 1,000 terms by as many, in 20 variables | 6 ms | 6 ms |
| The 17th power of a sum, which has 1.1 million terms | 1.5 ms | 1.5 ms |
| Printing that, or reading it back | 14 ms | 17 ms |
| A product of factors that have 1 to 60 terms | 6 µs | 6 µs |

## What's proved

For one word, with fields of any width:
- Adding two terms adds each exponent without touching its neighbors, and a guard is set exactly
  when its field is too large.
- The subtraction test passes exactly when no exponent is larger than the other term's, and the
  difference is then the quotient's exponents.
- Two terms' least common multiple has the larger of each two exponents.
- Integer order is the order of the fields, from the top down.

Also:
- The fields that are chosen for a degree can hold it, and there's one for every variable.
- Adding, negating and multiplying coefficients gives the exact answer modulo the prime, as does each
  step of a running sum of 128-bit products, and the quick way of multiplying many numbers by one.

## What's checked as it runs

Every page of terms is checked as it's made, and against the page before it. The package panics if a
term is zero, is repeated, is out of order, or has a guard set.

## What's only tested

Everything about whole polynomials is only tested, including that each operation asks for wide enough
fields, and that a valid calculation never stops the program. So are keys of several words, powers,
inverses, the primality test, and the sums of dense products, which are made in floats under a bound
that keeps them exact.
- Each calculation is compared with a plain model that packs nothing, on random polynomials whose
  exponents are near the edges of their fields.
- The same model checks that quotient times divisor plus remainder is the original, and that the
  divisor's leading term divides no term of the remainder.
- Dense polynomials that fill their fields have to give the model's answers in rings of many sizes,
  wherever the unused variables stand. Among thousands of variables, small products and quotients
  may use at most eight times the product's memory.
- Printing and reading are compared with a plain printer and a plain parser. Terms of very different
  lengths are printed under a memory limit.
- Each operation is run on a million terms or more, and checked by a formula or by undoing it.
- Four products of over a million terms have their values checked, and may use at most a tenth more
  memory than their results.
