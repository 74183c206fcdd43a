// The usual benchmarks for Gröbner bases.

import packed_poly { Polynomial, Ring }

// The variables are x1 to xn. For each k below n, one polynomial is the sum of the products of k
// consecutive variables, where x1 follows xn.
pub fn cyclic(n: Size, prime: Int) -> List<Polynomial> {
  names = List.filled_by(n, at => "x{at + 1}")
  var texts = List<Text>()
  for k in 1..n {
    products =
      List.filled_by(n, start => List.filled_by(k, at => names[(start + at) % n]).join("*"))
    texts.push(products.join(" + "))
  }

  texts.push("{names.join("*")} - 1")
  parsed(texts, names, prime)
}

// This is Katsura's system K(n), in the variables u0 to un.
pub fn katsura(n: Size, prime: Int) -> List<Polynomial> {
  indexes = List.filled_by(2 * n + 1, at => at - n)
  var texts = List<Text>()
  for m in 0..n {
    products = indexes.filter(i => (m - i).abs() <= n).map(i => "u{i.abs()}*u{(m - i).abs()}")
    texts.push("{products.join(" + ")} - u{m}")
  }

  texts.push("{indexes.map(i => "u{i.abs()}").join(" + ")} - 1")
  parsed(texts, List.filled_by(n + 1, at => "u{at}"), prime)
}

fn parsed(texts: [Text], names: [Text], prime: Int) -> List<Polynomial> {
  ring = Ring.new(prime, names.map(name => name[..]))
  texts.map(text => ring.parse(text))
}
