part of limbs

spec fn sum_of_squares(values: [Int]) -> Int {
  claim result >= 0

  values.sum(value => value * value)
}

// `bound` stands for the first squared length, and isn't zero.
proof fn cauchy_schwarz(a: [Int], b: [Int], pairs: [(Size, Size)], bound: Int) {
  require bound >= 1, sum_of_squares(a) <= bound, sum_of_squares(b) <= largest_square / bound
  claim sum_of_products(a, b, pairs).abs() <= largest_sum

  products_are_below_squares(a, b, pairs, largest_sum, bound)
  products_are_below_squares(a, b, pairs, -largest_sum, bound)
  prove bound * sum_of_squares(b) <= largest_square
}

// This holds because (m * x - n * y)^2 is never negative.
proof fn products_are_below_squares(a: [Int], b: [Int], pairs: [(Size, Size)], m: Int, n: Int) {
  decreases pairs.size
  claim 2 * m * n * sum_of_products(a, b, pairs)
    <= m * m * sum_of_squares(a) + n * n * sum_of_squares(b)

  if pairs.first() is some((row, column)) and row < a.size and column < b.size {
    products_are_below_squares(a.with_item_at(row, 0), b.with_item_at(column, 0), pairs[1..], m, n)
    square_is_not_negative(m * a[row] - n * b[column])
  }
}

proof fn square_is_not_negative(n: Int) { claim n * n >= 0 }
