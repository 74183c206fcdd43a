// Replacing a variable with a polynomial.

import ./addition
import ./block_product { Pair, Plan, fewest_block_cells }
import ./folding
import ./grouping { Group, split_by_power }
import ./layout { Degree, Layout, field_reads_key }
import ./modular { Modulus }
import ./multinomial
import ./multiplication { power, product }
import ./pile { Pile }
import ./shifting
import ./target { Target }
import ./terms { Terms, Writer }

// One step of Horner's rule covers as many powers as it can without the value's passing this many
// terms. A longer step has more products to add up, but the total is rewritten less often.
const longest_step_power = 20

// Horner's rule may multiply this many times as many pairs of terms as `group_by_group` would.
const horner_allowance = 8.0

// Returns the highest degree that any one term will have, or none if that isn't a Degree.
pub fn degree_after(a: Terms, variable: Size, value: Terms) -> Degree? {
  claim if value.degree() > 1 and result is some(degree) {
    every placed in a.placed_pages() {
      stays_within(degree, a.layout, placed.page.keys, variable, value.degree())
    }
  }

  if value.degree() <= 1 { return a.degree() }

  var highest: i128 = 0
  for placed in a.placed_pages() {
    highest = max(highest, highest_after(a.layout, placed.page.keys, variable, value.degree()))
  }

  if highest > Int.max_value() { none } else { Int(highest) }
}

fn highest_after(layout: Layout, keys: [u64], variable: Size, value_degree: Degree) -> i128 {
  claim stays_within(Int(result), layout, keys, variable, value_degree)

  field = layout.field(variable)
  var highest: i128 = 0
  for at in 0..keys.size / layout.words {
    invariant highest >= 0
    invariant every done in 0..at {
      replaced_degree(layout, layout.key_at(keys, done), variable, value_degree) <= highest
    }

    key = keys.chunk(at, layout.words)
    highest =
      max(highest, layout.degree(key) + i128(field.of(key[field.word])) * (value_degree - 1))
    proof field_reads_key(layout, field, key, variable + 1)
  }

  highest
}

spec fn stays_within(
  degree: Int,
  layout: Layout,
  keys: [u64],
  variable: Size,
  value_degree: Int,
) -> Bool {
  every at in 0..keys.size / layout.words {
    replaced_degree(layout, layout.key_at(keys, at), variable, value_degree) <= degree
  }
}

// Returns a term's degree once a variable is replaced. No stored key has a guard set.
spec fn replaced_degree(layout: Layout, key: [u64], variable: Size, value_degree: Int) -> Int {
  exponent = layout.field_at(key, variable + 1)
  if exponent > layout.format.capacity() { return 0 }
  layout.field_at(key, 0) - exponent + exponent * value_degree
}

// `degree` has to come from `degree_after`.
pub fn substitute(a: Terms, variable: Size, value: Terms, degree: Degree, prime: Modulus) -> Terms {
  has_large_groups = a.size >= fewest_block_cells and a.degree() < a.size / 16
  if value.size <= 1 and not has_large_groups { return substitute_term(a, variable, value, prime) }
  if value.degree() == 0 {
    number = if value.is_empty() { 0 } else { value.coefficient(0) }
    if folding.substitute(a, variable, number, prime) is some(folded) { return folded }
  }

  target = Target { layout: a.layout.for_degree(degree), prime }
  var groups = split_by_power(a, variable, prime)
  if value.size <= 1 {
    powers = groups.map(group => power(value, group.exponent, prime))
    return sum_of_products(powers, take_factors(edit groups), target).narrowed()
  }

  if value.size >= 3
      and value.degree() == 1
      and shifting.best_term(groups, variable, value, prime) is some(term) {
    groups.clear()

    // allow(may-not-terminate): Both steps have values with fewer terms than this one.
    return by_shifting(a, variable, value, term, prime)
  }

  highest = groups.first()?.exponent else return a
  var place = 1
  while highest / place >= Int(prime) { place *= Int(prime) }
  powers = if has_large_groups { short_powers(value, highest, prime) } else { List<Terms>() }
  var horner = Horner { value, powers, target, pairs_left: most_pairs(groups, value, prime) }
  horner.sum(edit groups, place).narrowed() catch TooManyPairs(_) {
    group_by_group(split_by_power(a, variable, prime), value, target)
  }
}

// Adds one term of a linear value to the variable, and then substitutes the rest of the value.
fn by_shifting(a: Terms, variable: Size, value: Terms, term: Terms, prime: Modulus) -> Terms {
  var own = Writer.new(value.layout, prime, 1)
  own.push(value.layout.key_of(variable), 1)
  shifted =
    substitute(a, variable, addition.sum(own.finish(), :plus, term, prime), a.degree(), prime)
  substitute(shifted, variable, addition.sum(value, :minus, term, prime), shifted.degree(), prime)
}

// Horner's rule gains where the groups' terms merge. Where they don't, it goes over a long total
// again and again, and across a wide gap it multiplies one long power by another. This does
// neither.
fn group_by_group(take groups: List<Group>, value: Terms, target: Target) -> Terms {
  var total = addition.Total.new(target.layout, target.prime)
  for group in take groups {
    total.add(product(group.factor, power(value, group.exponent, target.prime), target.prime))
  }

  total.finish()
}

// Returns how many pairs of terms Horner's rule may multiply before it's given up. The other way's
// cost is only known if the value's powers can be written out directly.
fn most_pairs(groups: [Group], value: Terms, prime: Modulus) -> F64 {
  if not multinomial.suits(value) { return F64.infinity() }
  horner_allowance * groups.sum(group => {
    F64(group.factor.size + 1) * multinomial.most_terms(value.size, group.exponent, prime)
  })
}

// Returns the powers that a step can use, from the power 0.
fn short_powers(value: Terms, highest: Int, prime: Modulus) -> List<Terms> {
  var powers: List<Terms> = [Terms.constant(value.layout.variables, 1, prime)]
  for exponent in 1..=min(highest, longest_step_power) {
    if exponent > 1 and value.size > longest_step_power { break }
    next = product(powers[exponent - 1], value, prime)
    if exponent > 1 and next.size > longest_step_power { break }
    powers.push(next)
  }

  powers
}

type Horner { value: read Terms, powers: [Terms], target: Target, pairs_left: F64 }

type TooManyPairs {}

fn Horner.spend(edit self, a: Terms, b: Terms) fails TooManyPairs {
  @pairs_left -= F64(a.size) * F64(b.size)
  if @pairs_left < 0.0 { fail TooManyPairs {} }
}

// Applies Horner's rule to one digit of the exponents, in base p, and recurses for the lower
// digits. `place` is that digit's power of p, and the groups agree on all the higher ones, which
// are ignored. Each group is emptied as it's used.
//
// The plain rule would step from x^p down to x by way of value^(p - 1). That's at least p terms for
// a value such as y + 1, although value^p has only two.
fn Horner.sum(edit self, edit groups: [Group], place: Int) -> Terms {
  require place >= 1
  decreases place

  if place == 1 and @powers.size > 1 { return @sum_in_long_steps(edit groups) }

  (prime, p) = (@target.prime, Int(@target.prime))
  var total = Terms.new(@target.layout), start = 0
  while start < groups.size {
    digit = groups[start].exponent / place % p
    end = start
      + 1
      + groups[start + 1..].partition_point(group => group.exponent / place % p == digit)
    lower = if place == 1 {
      take_factor(edit groups[start])
    } else {
      @sum(edit groups[start..end], place / p)
    }

    total = if total.is_empty() { lower } else { addition.sum(total, :plus, lower, prime) }

    gap = if end == groups.size { digit } else { digit - groups[end].exponent / place % p }
    total = @raised(total, gap * place)
    start = end
  }

  total
}

// Does the last digit, with several groups in each step.
fn Horner.sum_in_long_steps(edit self, edit groups: [Group]) -> Terms {
  (p, reach) = (Int(@target.prime), @powers.size - 1)

  // The sum so far is total * value^level.
  var total = Terms.new(@target.layout), level = groups[0].exponent % p, start = 0
  while start < groups.size {
    next = groups[start].exponent % p
    floor = next / reach * reach
    if level - floor > reach {
      total = @raised(total, level - next)
      level = next
    }

    end = start + 1 + groups[start + 1..].partition_point(group => group.exponent % p >= floor)
    var powers = groups[start..end].map(group => @powers[group.exponent % p - floor])
    var factors = take_factors(edit groups[start..end])
    powers.push(@powers[level - floor])
    factors.push(total)
    for at, factor in factors { @spend(powers[at], factor) }
    (total, level, start) = (sum_of_products(powers, factors, @target), floor, end)
  }

  @raised(total, level)
}

// Multiplies by a power of the value, which may be too long to work out if it isn't needed.
fn Horner.raised(edit self, take total: Terms, exponent: Int) -> Terms {
  if exponent == 0 or total.is_empty() { return total }

  whole = power(@value, exponent, @target.prime)
  @spend(total, whole)
  multiplication.in_steps(total, @value, exponent, whole, @target.prime)
    else product(total, whole, @target.prime)
}

fn take_factor(edit group: Group) -> Terms {
  replace(edit group.factor, Terms.new(group.factor.layout))
}

fn take_factors(edit groups: [Group]) -> List<Terms> {
  var factors = List<Terms>()
  for edit group in groups { factors.push(take_factor(edit group)) }
  factors
}

// Returns the sum of each power times its factor, in blocks if it can.
fn sum_of_products(take powers: List<Terms>, take factors: List<Terms>, target: Target) -> Terms {
  var operands = List<(Terms, Terms)>()
  while powers.pop() is some(rows) and factors.pop() is some(columns) {
    if rows.is_empty() or columns.is_empty() { continue }
    operands.push((rows.into_layout(target.layout), columns.into_layout(target.layout)))
  }

  pairs =
    List.filled_by(operands.size, at => Pair { rows: operands[at].0, columns: operands[at].1 })
  if pairs.size > 1 and Plan.of(pairs, target.layout) is some(plan) {
    return plan.work_out(pairs, target)
  }

  var total = addition.Total.new(target.layout, target.prime)
  for (rows, columns) in take operands { total.add(product(rows, columns, target.prime)) }
  total.finish()
}

// If the value has one term or none, then each term just becomes another. Sorting those is much
// less work than Horner's rule, which would go over the whole total once for each power.
fn substitute_term(a: Terms, variable: Size, value: Terms, prime: Modulus) -> Terms {
  (factor, steps) = if value.is_empty() {
    (u64(0), List.filled(a.layout.variables, 0))
  } else {
    (value.coefficient(0), value.layout.exponents(value.key(0)))
  }

  var pile = Pile.new(a.layout.variables)
  for placed in a.placed_pages() {
    for at, key in placed.page.keys.chunks(a.layout.words) {
      var exponents = a.layout.exponents(key)
      exponent = replace(edit exponents[variable], 0)
      for other, step in steps { exponents[other] += exponent * step }
      scale = modular.power(factor, u64(exponent), prime)
      pile.add(exponents, modular.multiply(placed.page.coefficient(at), scale, prime))
    }
  }

  pile.combined(prime)
}
