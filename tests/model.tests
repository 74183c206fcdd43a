// Polynomials as they'd be worked out by hand. Nothing here is packed, and none of the arithmetic
// calls the package.

import packed_poly { Polynomial, Ring, Term }

pub data Model { prime: Int, coefficients: Map<List<Int>, Int> = Map() }

pub fn Model.of(prime: Int, terms: [Term]) -> Model {
  var model = Model { prime }
  for term in terms { model.add_term(term.coefficient, term.exponents) }
  model
}

fn Model.add_term(edit self, coefficient: i128, exponents: List<Int>) {
  total = Int((coefficient + (@coefficients.get(exponents) else 0)).floor_mod(@prime))
  if total == 0 {
    _ = @coefficients.swap_remove(exponents)
  } else {
    @coefficients[exponents] = total
  }
}

// The terms in graded lexicographic order.
pub fn Model.terms(self) -> List<Term> {
  terms = @coefficients.map((exponents, coefficient) => Term { coefficient, exponents })
  terms.sorted_by(term => (term.exponents.sum(), copy term.exponents)).reversed()
}

// Whether a result has just these terms, in order, and is `==` to one that's built from them.
pub fn Model.matches(self, polynomial: Polynomial) -> Bool {
  polynomial.terms() == @terms() and polynomial == polynomial.ring.polynomial(@terms())
}

pub fn Model.add(self, other: Model) -> Model { Model.of(@prime, @terms() + other.terms()) }

pub fn Model.scale(self, factor: Int) -> Model {
  var out = Model { prime: @prime }
  for exponents, coefficient in @coefficients {
    out.add_term(i128(coefficient) * factor, exponents)
  }

  out
}

pub fn Model.multiply(self, other: Model) -> Model {
  var out = Model { prime: @prime }
  for left, a in @coefficients {
    for right, b in other.coefficients {
      out.add_term(i128(a) * b, List.filled_by(left.size, at => left[at] + right[at]))
    }
  }

  out
}

pub fn Model.derivative(self, variable: Int) -> Model {
  var out = Model { prime: @prime }
  for exponents, coefficient in @coefficients {
    var lowered = copy exponents
    lowered[variable] -= 1
    out.add_term(i128(coefficient) * exponents[variable], lowered)
  }

  out
}

pub fn Model.evaluate(self, point: [Int]) -> Int {
  var total: i128 = 0
  for exponents, coefficient in @coefficients {
    var value = i128(coefficient)
    for at, exponent in exponents { value = value * raised(point[at], exponent, @prime) % @prime }
    total += value
  }

  Int(total.floor_mod(@prime))
}

fn raised(base: Int, exponent: Int, prime: Int) -> i128 {
  if exponent == 0 { return 1 }
  half = raised(base, exponent / 2, prime)
  half * half % prime * (if exponent % 2 == 1 { base } else { 1 }) % prime
}

pub fn Model.power(self, exponent: Int, variables: Size) -> Model {
  var out = Model.of(@prime, [Term { coefficient: 1, exponents: List.filled(variables, 0) }])
  for _ in 0..exponent { out = out.multiply(self) }
  out
}

pub fn Model.substitute(self, variable: Int, value: Model) -> Model {
  var out = Model { prime: @prime }, powers = Map<Int, Model>()
  for exponents, coefficient in @coefficients {
    var others = copy exponents
    exponent = replace(edit others[variable], 0)
    power = powers.get_or_insert_by(exponent, () => value.power(exponent, exponents.size))
    rest = Model.of(@prime, [Term { coefficient, exponents: others }])
    for product, amount in rest.multiply(power).coefficients { out.add_term(amount, product) }
  }

  out
}

// Gives each term the same power of each named variable, in a ring that has other names.
pub fn Model.move(self, names: [Text], new_names: [Text]) -> Model {
  var out = Model { prime: @prime }
  for exponents, coefficient in @coefficients {
    powers = new_names.map(name => if names.find(name) is some(at) { exponents[at] } else { 0 })
    out.add_term(coefficient, powers)
  }

  out
}

pub fn Model.is_zero(self) -> Bool { @coefficients.size == 0 }

pub fn Model.leading(self) -> Term {
  terms = @coefficients.map((exponents, coefficient) => Term { coefficient, exponents })
  terms.max_by(term => (term.exponents.sum(), copy term.exponents))
    else panic("zero has no leading term")
}

pub fn divides(a: Term, b: Term) -> Bool {
  every at in 0..a.exponents.size { a.exponents[at] <= b.exponents[at] }
}

// Returns the term a / b.
pub fn ratio(a: Term, b: Term, prime: Int) -> Model {
  coefficient = Int(a.coefficient * raised(b.coefficient, prime - 2, prime) % prime)
  exponents = List.filled_by(a.exponents.size, at => a.exponents[at] - b.exponents[at])
  Model.of(prime, [Term { coefficient, exponents }])
}

// Returns the quotients and the remainder.
pub fn Model.divide(self, divisors: [Model]) -> (List<Model>, Model) {
  leads = divisors.map(divisor => divisor.leading())
  var quotients = List.filled(divisors.size, Model { prime: @prime })
  var remainder = Model { prime: @prime }, left = copy self
  while not left.is_zero() {
    term = left.leading()
    if leads.find_where(lead => divides(lead, term)) is some(at) {
      step = ratio(term, leads[at], @prime)
      quotients[at].add_all(step)
      left.add_all(step.scale(-1).multiply(divisors[at]))
    } else {
      remainder.add_term(term.coefficient, term.exponents)
      left.add_term(-term.coefficient, term.exponents)
    }
  }

  (quotients, remainder)
}

fn Model.add_all(edit self, other: Model) {
  for exponents, coefficient in other.coefficients { @add_term(coefficient, exponents) }
}

// Returns what's left when the leading terms of two polynomials cancel.
fn Model.cancel(self, other: Model) -> Model {
  (a, b) = (@leading(), other.leading())
  exponents = List.filled_by(a.exponents.size, at => max(a.exponents[at], b.exponents[at]))
  multiple = Term { coefficient: 1, exponents }
  @multiply(ratio(multiple, a, @prime)).add(other.multiply(ratio(multiple, b, @prime)).scale(-1))
}

// Returns the reduced Gröbner basis, by Buchberger's algorithm with no pair left out.
pub fn basis_of(generators: [Model]) -> List<Model> {
  var members = List<Model>(), waiting = generators.filter(model => not model.is_zero())
  while waiting.find_min_by(model => model.rank()) is some(at) {
    (_, remainder) = waiting.remove(at).divide(members)
    if remainder.is_zero() { continue }
    waiting.append(members.map(member => member.cancel(remainder)).filter(s => not s.is_zero()))
    members.push(remainder)
  }

  members.sort_by(member => member.rank())
  var reduced = List<Model>()
  for member in members {
    leading = member.leading()
    if reduced.any(lower => divides(lower.leading(), leading)) { continue }
    unit = ratio(Term { ..leading, coefficient: 1 }, leading, member.prime)
    reduced.insert(0, member.multiply(unit).divide(reduced).1)
  }

  reduced
}

fn Model.rank(self) -> (Int, List<Int>) {
  exponents = @leading().exponents
  (exponents.sum(), exponents)
}
