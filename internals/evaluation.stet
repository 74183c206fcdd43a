// A polynomial's value at a point.

import ./layout { Field, Layout }
import ./modular { Factor, Modulus }
import ./page { Page, read_ahead }
import ./terms { Terms }
import ./workers

// Tables of powers are only made if there are this many terms for each of their entries.
const terms_per_entry = 8

pub fn value_at(a: Terms, point: [u64], prime: Modulus) -> u64 {
  if a.layout.words > 1 or point.size < 2 or a.degree() >= a.size / terms_per_entry {
    return sum_over_pages(a, prime, page => value_by_powering(page, a.layout, point, prime))
  }

  tables = Tables.new(a, point, prime)
  sum_over_pages(a, prime, page => tables.value_of(page))
}

inline fn sum_over_pages(a: Terms, prime: Modulus, value_of: pure fn(Page) -> u64) -> u64 {
  pages = a.placed_pages()
  var total: u64 = 0
  for value in workers.filled_by(pages.size, a.size, at => value_of(pages[at].page)) {
    total = modular.add(total, value, prime)
  }

  total
}

fn value_by_powering(page: Page, layout: Layout, point: [u64], prime: Modulus) -> u64 {
  // Neighboring terms mostly share their exponents, so each variable's last power is kept.
  var powers = List.filled(point.size, (u64(0), u64(1))), total: u64 = 0
  for at in 0..page.size() {
    var value = page.coefficient(at), field = layout.degree_field()
    for variable, base in point {
      field = layout.field_after(field)
      exponent = field.of(page.keys[at * layout.words + field.word])
      if exponent == 0 { continue }
      if powers[variable].0 != exponent {
        powers[variable] = (exponent, modular.power(base, exponent, prime))
      }

      value = modular.multiply(value, powers[variable].1, prime)
    }

    total = modular.add(total, value, prime)
  }

  total
}

// For keys of one word. The last few variables change from term to term, and are looked up in two
// tables. The earlier ones stay the same for a run of terms, and multiply that run's sum.
type Tables { prime: Modulus, last: Table, before_last: Table, earlier: List<Table>, run_mask: u64 }

// The products of the powers of some neighboring variables, indexed by their fields as one.
type Table { field: Field, values: List<Factor> }

fn Tables.new(a: Terms, point: [u64], prime: Modulus) -> Tables {
  has_room_for_pairs =
    point.size > 2 and (a.size / terms_per_entry) >> a.layout.format.width > a.degree()
  middle = max(0, point.size - 1 - Int(has_room_for_pairs))
  start = max(0, middle - 1 - Int(has_room_for_pairs))
  earlier = List.filled_by(start, at => Table.new(a, point, at, at + 1, prime))
  Tables {
    prime,
    last: Table.new(a, point, middle, point.size, prime),
    before_last: Table.new(a, point, start, middle, prime),
    run_mask: earlier.sum(table => table.field.mask << table.field.shift),
    earlier,
  }
}

// Covers the variables from `start` up to `end`.
fn Table.new(a: Terms, point: [u64], start: Size, end: Size, prime: Modulus) -> Table {
  require 1 <= end - start <= 2

  (count, width, field) = (a.degree() + 1, a.layout.format.width, a.layout.field(end - 1))
  lower = modular.powers(point[end - 1], count, prime)
  if end - start == 1 {
    return Table { field, values: lower.map(power => Factor.new(power, prime)) }
  }

  var values = List.filled(count << width, Factor.new(0, prime))
  for high, power in modular.powers(point[start], count, prime) {
    upper = Factor.new(power, prime)
    for low in 0..count - high {
      values[(high << width) + low] = Factor.new(upper.times(lower[low], prime), prime)
    }
  }

  Table { field: Field { ..field, mask: (field.mask << width) | field.mask }, values }
}

inline fn Table.factor(self, key: u64) -> Factor { @values[Int(@field.of(key))] }

simd fn Tables.value_of(self, page: Page) -> u64 {
  keys = page.keys[..]
  var total: u64 = 0, at = 0
  while at < keys.size {
    first = keys[at]
    var value: u64 = 0
    if page.narrow.size == keys.size {
      // No product of three narrow residues reaches 2^48, so 2^16 of them fit in a word.
      end = min(keys.size, at + (1 << 16))
      while at < end and ((keys[at] ^ first) & @run_mask) == 0 {
        value += @last.factor(keys[at]).value * @before_last.factor(keys[at]).value
          * page.narrow[at]
        at += 1
      }

      value %= @prime
    } else {
      while at < keys.size and ((keys[at] ^ first) & @run_mask) == 0 {
        keys.prefetch(at + read_ahead)
        page.wide.prefetch(at + read_ahead)
        part = @before_last.factor(keys[at]).times(page.wide[at], @prime)
        value = modular.add(value, @last.factor(keys[at]).times(part, @prime), @prime)
        at += 1
      }
    }

    for table in @earlier { value = table.factor(first).times(value, @prime) }
    total = modular.add(total, value, @prime)
  }

  total
}
