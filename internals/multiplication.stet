// Products and powers of polynomials.

import ./block_product { Pair, Plan }
import ./cluster_product { Clustered }
import ./layout { Layout }
import ./linear
import ./modular { Modulus }
import ./multinomial
import ./strip_product
import ./target { Target }
import ./term_product
import ./terms { Terms, Writer }

// Blocks take memory for each term of a factor, so a longer one is multiplied another way. The
// limit is lower if the other factor is so short that the result can't be very much longer.
fn longest_in_blocks(other_terms: Size) -> Size {
  if other_terms < 32 { 1 << 15 } else { 1 << 17 }
}

// Strips need factors of this many terms, and this many pairs of them.
const shortest_in_strips = 32
const fewest_strip_cells = 1 << 23

// Below this many pairs, with factors of up to this many terms, blocks may be so quick that looking
// for strips would be much of the work.
const quick_block_cells = 1 << 27
const longest_in_quick_blocks = 1 << 15

// Clusters are only looked for if a pair of terms would otherwise cost more than this.
const good_cost_per_cell = 3.0

// A pair of terms in `in_steps` takes about as long as this many in one large product, if that's
// made term by term, or in blocks. These affect only speed.
const step_cost = 2.0
const step_cost_in_blocks = 128.0

// The two degrees have to add up to a Degree.
pub fn product(a: Terms, b: Terms, prime: Modulus) -> Terms {
  if a.is_empty() or b.is_empty() { return Terms.zero(a.layout.variables) }

  // Modulo a prime the leading terms can't vanish, so this is just the layout that the result
  // needs.
  multiply(a, b, Target { layout: a.layout.for_degree(a.degree() + b.degree()), prime })
}

// Returns minuend - a * b.
pub fn subtract_product(minuend: Terms, a: Terms, b: Terms, prime: Modulus) -> Terms {
  require minuend.layout.can_hold_product(a.degree(), b.degree())

  if a.is_empty() or b.is_empty() { return minuend }
  multiply(a, b, Target { layout: minuend.layout, prime, minuend }).narrowed()
}

fn multiply(a: Terms, b: Terms, target: Target) -> Terms {
  proved require target.layout.can_hold_product(a.degree(), b.degree())

  // The working memory goes by the number of rows, so those come from the shorter factor.
  rows = if a.size <= b.size { a } else { b }
  columns = if a.size <= b.size { b } else { a }
  if rows.size > 1 { return by_cheapest_method(rows, columns, target) }

  target.finish(rows.with_flat(target.layout, (key, value) => {
    linear.times_term(columns, key, value[0], target.layout, target.prime)
  }))
}

// Three methods add up the products in tables. Each estimates its cost in the same units, or gives
// none if it wouldn't beat going term by term, and the cheapest wins.
// - Blocks usually do if long runs of terms share their degree and their first exponents, since
//   they find each term's slot just once.
// - Strips do if the factors are dense, but too long for blocks or for their tables.
// - Clusters do if stray terms or a common factor spread out the other two's tables.
fn by_cheapest_method(rows: Terms, columns: Terms, target: Target) -> Terms {
  proved require target.layout.can_hold_product(rows.degree(), columns.degree())

  blocks = plan_blocks(rows, columns, target.layout)
  if is_worth_comparing(rows, columns, blocks is not none) {
    strips = strip_product.Product.of(rows, columns, target.prime)
    least = min(blocks?.cost else F64.infinity(), strips?.cost() else F64.infinity())
    if by_clusters_within(least, rows, columns, target) is some(answer) { return answer }
    if strips is some(dense) and dense.cost() <= least { return dense.work_out(target) }
  }

  plan = blocks else return term_product.product(rows, columns, target)
  rows.with_layout(target.layout, wide_rows => columns.with_layout(target.layout, wide_columns => {
    plan.work_out([Pair { rows: wide_rows, columns: wide_columns }], target)
  }))
}

inline fn plan_blocks(rows: Terms, columns: Terms, layout: Layout) -> Plan? {
  if columns.size > longest_in_blocks(rows.size)
      or rows.size * columns.size < block_product.fewest_block_cells {
    return none
  }

  Plan.of([Pair { rows, columns }], layout)
}

// Whether a product is large enough to pay for the estimates of strips and clusters.
fn is_worth_comparing(rows: Terms, columns: Terms, has_blocks: Bool) -> Bool {
  cells = rows.size * columns.size
  is_quick = has_blocks and cells < quick_block_cells and columns.size <= longest_in_quick_blocks
  rows.size >= shortest_in_strips and cells >= fewest_strip_cells and not is_quick
}

// Returns none if clusters would cost more than `rival`, or if that's too low to look for them.
fn by_clusters_within(rival: F64, rows: Terms, columns: Terms, target: Target) -> Terms? {
  cells = rows.size * columns.size
  if rival <= good_cost_per_cell * F64(cells) { return none }

  factors = [try Clustered.of(rows, cells), try Clustered.of(columns, cells)]
  product = try cluster_product.Product.of(factors, target.prime)
  if product.cost() > rival { none } else { product.work_out(target) }
}

// The base's degree times the exponent has to be a Degree.
pub fn power(base: Terms, exponent: Int, prime: Modulus) -> Terms {
  require exponent >= 0
  decreases exponent

  if exponent == 0 { return Terms.constant(base.layout.variables, 1, prime) }
  if exponent == 1 or base.size <= 1 { return raised_termwise(base, exponent, prime) }

  // Modulo p, (a + b)^p is a^p + b^p. That skips the far longer powers in between.
  p = Int(prime)
  if exponent >= p {
    high = raised_termwise(power(base, exponent / p, prime), p, prime)
    return product(high, power(base, exponent % p, prime), prime)
  }

  layout = base.layout.for_degree(base.degree() * exponent)
  if exponent > 3 and multinomial.power(base, exponent, layout, prime) is some(expanded) {
    return expanded
  }

  // Squaring only pays while the powers stay short. With several variables they grow so fast that
  // it's less work to keep multiplying by the base.
  var answer = power(base, exponent / 2, prime), reached = exponent / 2
  if answer.size / base.size <= exponent {
    answer = product(answer, answer, prime)
    reached *= 2
  }

  for _ in reached..exponent { answer = product(answer, base, prime) }
  answer
}

// Returns a * whole, where `whole` is base^exponent, by multiplying by the base again and again.
// That's far less work if the terms mostly merge. It returns none as soon as it looks like more.
pub fn in_steps(a: Terms, base: Terms, exponent: Int, whole: Terms, prime: Modulus) -> Terms? {
  if F64(base.size) * F64(exponent) * step_cost > F64(whole.size) { return none }

  has_blocks = max(a.size, whole.size) <= longest_in_blocks(min(a.size, whole.size))
    and block_product.is_dense(whole)
  var pairs_left =
    F64(a.size) * F64(whole.size) / (if has_blocks { step_cost_in_blocks } else { step_cost })
  var answer = copy a
  for steps_left in reverse 1..=exponent {
    pairs = F64(answer.size) * F64(base.size)
    if pairs * F64(steps_left) > pairs_left { return none }
    answer = product(answer, base, prime)
    pairs_left -= pairs
  }

  answer
}

// Raises each term by itself. Multiplying a word multiplies all its fields, and keeps keys in
// order.
fn raised_termwise(base: Terms, exponent: Int, prime: Modulus) -> Terms {
  require exponent > 0
  claim base.degree() * exponent <= result.layout.format.capacity()

  layout = Layout.new(base.layout.variables, base.degree() * exponent)
  var out = Writer.new(layout, prime, base.size), key = layout.constant_key()
  for at in 0..base.size {
    layout.repack(base.layout, base.key(at), edit key)
    for edit word in key { word *= u64(exponent) }
    out.push(key, modular.power(base.coefficient(at), u64(exponent), prime))
  }

  out.finish()
}
