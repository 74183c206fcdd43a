// Replaces a variable with a number, without copying the terms first.
//
// The other variables are split into earlier and later ones. Terms can only combine if they agree
// on the earlier ones, and such terms come in runs. Those runs are added up in a table that has a
// slot for each choice of the later exponents. That leaves the sums in lexicographic order, so it
// only remains to deal them out by their degrees.

import parallel
import ./grouping { Piece }
import ./layout { Field, Layout }
import ./modular { Factor, Modulus }
import ./page { Page }
import ./shape { Axis, Digit, most_slots }
import ./sums { each_mark, mark_group }
import ./survey { Survey }
import ./terms { Flat, Terms, part_terms }

const most_axes = 4
const most_parts = 16

// Shorter runs would take longer to sort than to add up.
const shortest_mean_run = 8

// Returns none if the terms don't have long runs. Their degree has to be low enough to list.
pub fn substitute(a: Terms, variable: Size, number: u64, prime: Modulus) -> Terms? {
  if a.layout.words > 1 { return none }

  fold = try Fold.new(a, variable, number, prime)
  pages = a.placed_pages()
  var runs = parallel.filled_by(pages.size, at => fold.runs_of(pages[at].page, at)).flatten()
  parallel.sort_by_int(edit runs, run => -Int(run.earlier))

  // Runs that agree on the earlier exponents have to be in the same part.
  var bounds: List<Size> = [0], terms = 0
  for at, run in runs {
    if terms >= max(part_terms, a.size / most_parts) and run.earlier != runs[at - 1].earlier {
      bounds.push(at)
      terms = 0
    }

    terms += run.end - run.start
  }

  bounds.push(runs.size)
  parts = parallel.filled_by(
    bounds.size - 1,
    at => fold.sum_by_degree(a, runs[bounds[at]..bounds[at + 1]]),
  )

  var whole = Terms.new(a.layout)
  for piece in take grouping.highest_first(parts) { whole.add_page(take piece.page) }
  whole
}

type Fold {
  prime: Modulus,
  // The variable's field and key, and the number's powers.
  field: Field,
  unit: u64,
  powers: List<Factor>,
  earlier_bits: u64,
  // A digit that isn't needed has a mask of 0.
  digits: [Digit; most_axes],
  slots: Size,
}

fn Fold.new(a: Terms, variable: Size, number: u64, prime: Modulus) -> Fold? {
  survey = Survey.of_all(a)
  var digits = [Digit {}; most_axes], axes = 0, slots = 1, first_later = a.layout.variables
  var earlier_bits: u64 = 0, most_blocks = 1.0
  for other, field in reverse a.layout.fields() {
    if other == variable or survey.bits_in(field) == 0 { continue }

    axis = Axis.new(field, survey.highest_in(field), survey.bits_in(field))
    if earlier_bits == 0 and axes < most_axes and slots * axis.size <= min(most_slots, a.size / 8) {
      digits[axes] = axis.digit(slots)
      (axes, slots, first_later) = (axes + 1, slots * axis.size, other)
    } else {
      earlier_bits |= field.mask << field.shift
      most_blocks *= F64(axis.size)
    }
  }

  runs = survey.runs(first_later + 1)
  searching = min(most_blocks, F64(runs)) * F64(slots / mark_group)
  if runs > a.size / shortest_mean_run or searching > 16.0 * F64(a.size) { return none }

  powers = modular.powers(number, a.degree() + 1, prime).map(power => Factor.new(power, prime))
  Fold {
    prime,
    field: a.layout.field(variable),
    unit: a.layout.key_of(variable)[0],
    powers,
    earlier_bits,
    digits,
    slots,
  }
}

// Some neighboring terms of one page, which have these bits for the earlier exponents.
type Run { earlier: u64, page: u32, start: u32, end: u32 }

simd fn Fold.runs_of(self, page: Page, index: Int) -> List<Run> {
  var runs = List<Run>(), start = 0
  while start < page.keys.size {
    (rest, earlier) = (page.keys[start..], page.keys[start] & @earlier_bits)
    end = start + (rest.find_where(key => (key & @earlier_bits) != earlier) else rest.size)
    runs.push(Run { earlier, page: u32(index), start: u32(start), end: u32(end) })
    start = end
  }

  runs
}

type Slot { key: u64 = 0, sum: u64 = 0 }

// Returns a piece for each degree.
simd fn Fold.sum_by_degree(self, a: Terms, runs: [Run]) -> List<Piece> {
  size = @slots.round_up(mark_group)
  var slots = List.filled(size, Slot {}), marks = List.filled(size, u8(0)), reached = 0
  var by_degree = List.filled(a.degree() + 1, Flat {})
  for at, run in runs {
    if runs.get(at + 2) is some(later) {
      a.placed_pages()[later.page].page.prefetch(later.start, later.end)
    }

    reached = max(reached, @add_run(a.placed_pages()[run.page].page, run, edit slots, edit marks))
    if runs.get(at + 1)?.earlier == run.earlier { continue }

    each_mark(edit marks, 0, replace(edit reached, 0) + 1, slot => {
      Slot { key, sum } = replace(edit slots[slot], Slot {})
      if sum == 0 { return }
      edit terms = by_degree[a.layout.degree([key])]
      terms.keys.push(key)
      terms.coefficients.push(sum)
    })
  }

  var pieces = List<Piece>()
  for degree, terms in by_degree {
    if terms.keys.is_empty() { continue }
    pieces.push(Piece {
      rank: degree,
      page: Page.new(a.layout, @prime, terms.keys, terms.coefficients),
    })
  }

  pieces
}

// Returns the highest slot that it added to.
simd fn Fold.add_run(self, page: Page, run: Run, edit slots: [Slot], edit marks: [u8]) -> Int {
  require marks.size == slots.size

  var highest = 0
  for at, key in page.keys[run.start..run.end] {
    var index = 0
    for axis in 0..most_axes { index += @digits[axis].share_of(key) }

    exponent = @field.of(key)
    product = @powers[Int(exponent)].times(page.coefficient(run.start + at), @prime)
    slots[index] = Slot {
      key: key - exponent * @unit,
      sum: modular.add(slots[index].sum, product, @prime),
    }

    marks[index] = 1
    highest = max(highest, index)
  }

  highest
}
