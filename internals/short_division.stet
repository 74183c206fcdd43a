// Long division for a divisor of a few terms, with keys of one word.
//
// With so few rows the heap has only one level, and its top is found by looking at them all.

import ./key_heap { absent }
import ./modular { Factor, Modulus }
import ./terms { Terms, Writer, page_terms }

pub const most_terms = 9

// This follows the quotient's last key. Adding any key to it leaves it negative, like `absent`.
const end_mark = Int.min_value()

// Returns the quotient and the remainder. The divisor has from two to `most_terms` terms.
pub fn divide(dividend: Terms, divisor: Terms, prime: Modulus) -> (Terms, Terms) {
  divisor.with_flat(dividend.layout, (keys, coefficients) => {
    if keys.size <= 5 {
      merged<4>(dividend, keys, coefficients, prime)
    } else {
      merged<8>(dividend, keys, coefficients, prime)
    }
  })
}

type Column { key: Int, coefficient: u64 }

// `head` is the key of the row's next product, which is with this column.
type Row { head: Int = absent, column: Int = 0, key: Int = 0, negated: Factor }

simd fn merged<most_rows>(
  dividend: Terms,
  keys: [u64],
  coefficients: [u64],
  prime: Modulus,
) -> (Terms, Terms) {
  (layout, leading, row_count) = (dividend.layout, keys[0], keys.size - 1)
  inverse = Factor.new(modular.inverse(coefficients[0], prime), prime)
  var rows = [Row { negated: inverse }; most_rows]
  for at in 0..row_count {
    rows[at] = Row {
      key: Int(keys[at + 1]),
      negated: Factor.new(prime - coefficients[at + 1], prime),
    }
  }

  var quotient = Writer.new(layout, prime, 8)
  var remainder = Writer.new(layout, prime, dividend.size + row_count)
  var columns = List.filled(16, Column { key: end_mark, coefficient: 0 }), count = 0
  for placed in dividend.placed_pages() {
    page = placed.page
    is_last = placed.start + page.size() == dividend.size
    var at = 0
    while at < page.keys.size or is_last {
      given = if at < page.keys.size { Int(page.keys[at]) } else { absent }
      var top = given
      for row in 0..most_rows { top = max(top, rows[row].head) }
      if top < 0 { break }

      var total: u64 = 0
      if given == top {
        total = page.coefficient(at)
        at += 1
      }

      for index in 0..most_rows {
        edit row = rows[index]
        if row.head == top {
          total =
            modular.add(total, row.negated.times(columns[row.column].coefficient, prime), prime)
          row.column += 1
          row.head = row.key + columns[row.column].key
        }
      }

      if total == 0 { continue }
      if not layout.format.divides(leading, u64(top)) {
        remainder.push_by<1>(_ => u64(top), total)
        continue
      }

      (key, coefficient) = (layout.format.quotient(u64(top), leading), inverse.times(total, prime))
      quotient.push_by<1>(_ => key, coefficient)
      columns[count] = Column { key: Int(key), coefficient }
      count += 1
      if count == columns.size { count -= make_room(edit columns, edit rows[..row_count]) }

      // The first row has the largest key, so if any rows had used up the columns, it had.
      if rows[0].head >= 0 { continue }
      for edit row in rows[..row_count] {
        if row.head < 0 { row.head = row.key + Int(key) }
      }
    }
  }

  (quotient.finish(), remainder.finish())
}

// Drops the columns that every row has passed, and returns how many those were.
fn make_room(edit columns: List<Column>, edit rows: [Row]) -> Int {
  passed = rows[rows.size - 1].column
  columns.remove_range(0, passed)
  for edit row in rows { row.column -= passed }
  columns.grow_by(max(columns.size / 2, min(2 * (passed + columns.size), page_terms)), Column {
    key: end_mark,
    coefficient: 0,
  })

  passed
}
