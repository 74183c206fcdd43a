// Gives each term within some bounds a position on one line.
//
// Positions are in the order of their keys, and add as keys do. But they leave out the room that
// the exponents don't use, so a dense polynomial's are close together. A position has a digit for
// the degree, and then one for each variable that's used.

import ./layout { Degree, Field, Layout }
import ./survey { Survey }
import ./terms { Terms }

pub const most_positions = 1 << 62

// `highest` has a bound for each variable's exponent, and every exponent is a multiple of `step`.
pub data Bounds { degree: Degree, highest: List<Int>, step: Int }

pub fn Bounds.of(terms: Terms) -> Bounds {
  (survey, fields) = (Survey.of_all(terms), terms.layout.fields())
  Bounds {
    degree: terms.degree(),
    highest: fields.map(field => Int(survey.highest_in(field))),
    step: common_step(terms, fields.filter(field => survey.bits_in(field) != 0)),
  }
}

fn common_step(terms: Terms, fields: [Field]) -> Int {
  var step = 0
  for placed in terms.placed_pages() {
    for key in placed.page.keys.chunks(terms.layout.words) {
      for field in fields { step = step.gcd(Int(field.of(key[field.word]))) }
      if step == 1 { return 1 }
    }
  }

  step
}

// The two degrees have to add up to a Degree.
pub fn Bounds.times(self, other: Bounds) -> Bounds {
  Bounds {
    degree: @degree + other.degree,
    highest: List.filled_by(@highest.size, at => @highest[at] + other.highest[at]),
    step: @step.gcd(other.step),
  }
}

// Returns the most terms that there can be, as far as the exponents or the degree allow.
pub fn Bounds.most_terms(self) -> F64 {
  step = max(@step, 1)
  var in_box = 1.0, in_degree = 1.0
  for at, highest in @highest.filter(highest => highest > 0) {
    in_box *= F64(highest / step) + 1.0
    in_degree *= (F64(@degree / step) + F64(at + 1)) / F64(at + 1)
  }

  min(in_box, in_degree)
}

pub type Ruler { step: Int, degree_stride: Int, digits: List<Digit> }
  where step > 0 and degree_stride > 0

// A digit is from 0 to `top`, and is usually the variable's exponent. If the later variables can
// only have less between them, it's `top` minus what they have. That gives the same order.
type Digit { variable: Size, top: Int, stride: Int, counts_later: Bool }

// Returns none if the positions might not fit in an Int.
pub fn Ruler.new(bounds: Bounds) -> Ruler? {
  step = max(bounds.step, 1)
  var digits = List<Digit>(), stride = 1, later = 0
  for variable, highest in reverse bounds.highest {
    if highest == 0 { continue }

    own = min(highest, bounds.degree) / step
    digits.insert(0, Digit { variable, top: min(own, later), stride, counts_later: later < own })
    stride = try stride.checked_mul(try min(own, later).checked_add(1))
    later += min(own, bounds.degree / step - later)
  }

  if (i128(bounds.degree) + step) * stride >= most_positions { return none }
  Ruler { step, degree_stride: stride, digits }
}

pub fn Ruler.variables(self) -> List<Size> { @digits.map(digit => digit.variable) }

// Reads the positions of keys that are in one layout. Each field comes with the exponent that it's
// counted from, and its weight.
pub type Gauge { step: Int, weights: List<(Field, Int, Int)> } where step > 0

// If there's a corner, the gauge reads keys as if they'd been divided by that term.
pub fn Ruler.gauge(self, layout: Layout, corner: List<Int>? = none) -> Gauge {
  var weights = List<(Field, Int, Int)>(), shared_weight = @degree_stride
  for digit in @digits {
    own_weight = if digit.counts_later { 0 } else { digit.stride }
    least = corner.map(exponents => exponents[digit.variable]) else 0
    weights.push((layout.field(digit.variable), least, shared_weight + own_weight))
    if digit.counts_later { shared_weight -= digit.stride }
  }

  Gauge { step: @step, weights }
}

pub inline fn Gauge.position(self, key: [u64]) -> Int {
  var total = 0
  for (field, least, weight) in @weights {
    total += (Int(field.of(key[field.word])) - least) * weight
  }

  if @step == 1 { total } else { total / @step }
}

// Writes the key that has a position, with no corner. The gauge has to be for this layout.
pub fn Ruler.write_key(self, position: Int, gauge: Gauge, layout: Layout, edit key: [u64]) {
  key.fill(0)
  degree = @each_exponent(position, (at, exponent) => {
    field = gauge.weights[at].0
    key[field.word] += u64(exponent * @step) * field.unit()
  })

  key[0] += u64(degree * @step) * layout.degree_field().unit()
}

// Passes `visit` each digit's number and its exponent, and returns the degree. Those are in steps.
// At a position that no term can have, an exponent may be negative.
inline fn Ruler.each_exponent(self, position: Int, visit: fn(Int, Int)) -> Int {
  // A position leaves out the tops that digits count down from, so that positions can be added.
  var rest =
    position + @digits.sum(digit => if digit.counts_later { digit.top * digit.stride } else { 0 })
  degree = rest / @degree_stride
  rest -= degree * @degree_stride

  var left = degree
  for at, digit in @digits {
    value = rest / digit.stride
    exponent = if digit.counts_later { left - (digit.top - value) } else { value }
    visit(at, exponent)
    (rest, left) = (rest - value * digit.stride, left - exponent)
  }

  degree
}

// Returns how many positions have terms whose products with a corner are below a key. That key may
// be any at all, or a band's top edge.
pub fn Ruler.count_below(self, key: [u64], corner: [Int], layout: Layout) -> Int {
  if not layout.format.has_clear_guards(key[0]) { return most_positions }

  exponents = layout.exponents(key)
  edge = (
    i128(layout.degree(key)) - corner.sum(),
    List.filled_by(corner.size, at => i128(exponents[at]) - corner[at]),
  )
  var low = 0, high = most_positions
  while low < high {
    middle = (low + high) / 2
    var rises = List.filled(corner.size, i128(0))
    degree = @each_exponent(middle, (at, exponent) => {
      rises[@digits[at].variable] = i128(exponent) * @step
    })

    if (i128(degree) * @step, rises) < edge { low = middle + 1 } else { high = middle }
  }

  low
}
