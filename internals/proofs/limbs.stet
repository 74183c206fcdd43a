part of limbs

spec fn sum_of_squares(values: [Int]) -> Int {
  claim result >= 0

  values.sum(value => value * value)
}

// `bound` stands for the first squared length, and isn't zero.
proof fn cauchy_schwarz(a: [Int], b: [Int], pairs: [(Size, Size)], bound: Int) {
  require bound >= 1, sum_of_squares(a) <= bound, sum_of_squares(b) <= largest_square / bound
  claim sum_of_products(a, b, pairs).abs() <= largest_sum

  total = sum_of_products(a, b, pairs)
  products_are_below_squares(a, b, pairs, largest_sum, bound)
  products_are_below_squares(a, b, pairs, -largest_sum, bound)
  prove bound * sum_of_squares(b) <= largest_square
  prove bound * bound * sum_of_squares(b) <= bound * largest_square
  prove bound * total <= bound * largest_sum and bound * -total <= bound * largest_sum
}

// This holds because (m * x - n * y)^2 is never negative.
proof fn products_are_below_squares(a: [Int], b: [Int], pairs: [(Size, Size)], m: Int, n: Int) {
  decreases pairs.size
  claim 2 * m * n * sum_of_products(a, b, pairs)
    <= m * m * sum_of_squares(a) + n * n * sum_of_squares(b)

  if pairs.first() is some((row, column)) and row < a.size and column < b.size {
    products_are_below_squares(a.with_item_at(row, 0), b.with_item_at(column, 0), pairs[1..], m, n)
    prove sum_of_squares(a.with_item_at(row, 0)) == sum_of_squares(a) - a[row] * a[row]
    prove sum_of_squares(b.with_item_at(column, 0)) == sum_of_squares(b) - b[column] * b[column]
    square_is_not_negative(m * a[row] - n * b[column])
  } else {
    square_is_not_negative(m)
    square_is_not_negative(n)
  }
}

proof fn square_is_not_negative(n: Int) { claim n * n >= 0 }
