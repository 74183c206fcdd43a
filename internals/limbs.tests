fn limbs_for(value: Int, terms: Size, most: Int) -> Int? {
  values = List.filled(terms, value)
  Limbs.fewest(values, values, most)?.count
}

test limbs_for {
  1 << 21, 2048, 3       => 1
  1 << 21, 2049, 3       => 2
  -(1 << 21), 2049, 1    => none
  (1 << 62) - 1, 2048, 3 => 3
  (1 << 62) - 1, 2049, 3 => none
}

type Count = Int where 1 <= it <= 3

test "the planes' weighted products add up to the product" (
  a: Int,
  b: Int,
  count: Count,
  modulus: Modulus,
) {
  (x, y) = (a / 2, b / 2)
  limbs = Limbs { count, width: min(widest([x, y]), 63).ceil_div(count) }
  var total: i128 = 0
  for plane in limbs.planes() {
    product = (i128(limbs.part(plane, x)) * limbs.part(plane, y)).floor_mod(modulus)
    total = (total + product * limbs.weight(plane, modulus).value) % modulus
  }

  expect total == (i128(x) * y).floor_mod(modulus)
}
