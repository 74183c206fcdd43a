// Gives each term within some bounds a position on one line.
//
// Positions are in the order of their keys, and add as keys do. But they leave out the room that
// the exponents don't use, so a dense polynomial's are close together. A position has a digit for
// the degree, and then one for each variable that's used.

import ./layout { Degree, Field, Layout }
import ./survey { Survey }
import ./terms { Terms }

// `highest` has a bound for each variable's exponent, and every exponent is a multiple of `step`.
pub data Bounds { degree: Degree, highest: List<Int>, step: Int }

pub fn Bounds.of(terms: Terms) -> Bounds {
  (survey, fields) = (Survey.of_all(terms), terms.layout.fields())
  Bounds {
    degree: terms.degree(),
    highest: fields.map(field => Int(survey.highest_in(field))),
    step: common_step(terms, fields.filter(field => survey.bits_in(field) != 0)),
  }
}

fn common_step(terms: Terms, fields: [Field]) -> Int {
  var step = 0
  for placed in terms.placed_pages() {
    for key in placed.page.keys.chunks(terms.layout.words) {
      for field in fields { step = step.gcd(Int(field.of(key[field.word]))) }
      if step == 1 { return 1 }
    }
  }

  step
}

// The two degrees have to add up to a Degree.
pub fn Bounds.times(self, other: Bounds) -> Bounds {
  Bounds {
    degree: @degree + other.degree,
    highest: List.filled_by(@highest.size, at => @highest[at] + other.highest[at]),
    step: @step.gcd(other.step),
  }
}

pub type Ruler { step: Int, degree_stride: Int, digits: List<Digit> }
  where step > 0 and degree_stride > 0

// A digit is from 0 to `top`, and is usually the variable's exponent. If the later variables can
// only have less between them, it's `top` minus what they have. That gives the same order.
type Digit { variable: Size, top: Int, stride: Int, counts_later: Bool }

// Returns none if the positions might not fit in an Int.
pub fn Ruler.new(bounds: Bounds) -> Ruler? {
  step = max(bounds.step, 1)
  var digits = List<Digit>(), stride = 1, later = 0
  for variable, highest in reverse bounds.highest {
    if highest == 0 { continue }

    own = min(highest, bounds.degree) / step
    digits.insert(0, Digit { variable, top: min(own, later), stride, counts_later: later < own })
    stride = try stride.checked_mul(try min(own, later).checked_add(1))
    later += min(own, bounds.degree / step - later)
  }

  if (i128(bounds.degree) + step) * stride >= 1 << 62 { return none }
  Ruler { step, degree_stride: stride, digits }
}

pub fn Ruler.variables(self) -> List<Size> { @digits.map(digit => digit.variable) }

// Reads the positions of keys that are in one layout. Each field comes with its exponent's weight.
pub type Gauge { step: Int, weights: List<(Field, Int)> } where step > 0

pub fn Ruler.gauge(self, layout: Layout) -> Gauge {
  var weights = List<(Field, Int)>(), shared_weight = @degree_stride
  for digit in @digits {
    own_weight = if digit.counts_later { 0 } else { digit.stride }
    weights.push((layout.field(digit.variable), shared_weight + own_weight))
    if digit.counts_later { shared_weight -= digit.stride }
  }

  Gauge { step: @step, weights }
}

pub inline fn Gauge.position(self, key: [u64]) -> Int {
  var total = 0
  for (field, weight) in @weights { total += Int(field.of(key[field.word])) * weight }
  if @step == 1 { total } else { total / @step }
}

// Writes the key that has a position. The gauge has to be for this layout.
pub fn Ruler.write_key(self, position: Int, gauge: Gauge, layout: Layout, edit key: [u64]) {
  // A position leaves out the tops that digits count down from, so that positions can be added.
  var rest =
    position + @digits.sum(digit => if digit.counts_later { digit.top * digit.stride } else { 0 })
  var left = rest / @degree_stride
  rest -= left * @degree_stride

  key.fill(0)
  key[0] = u64(left * @step) * layout.degree_field().unit()
  for at, digit in @digits {
    (field, value) = (gauge.weights[at].0, rest / digit.stride)
    exponent = if digit.counts_later { left - (digit.top - value) } else { value }
    key[field.word] += u64(exponent * @step) * field.unit()
    (rest, left) = (rest - value * digit.stride, left - exponent)
  }
}
