// Products of polynomials.

import ./layout { Layout }
import ./modular { Modulus }
import ./products { Products }
import ./terms { Terms }

// The two degrees have to add up to a Degree.
pub fn product(a: Terms, b: Terms, prime: Modulus) -> Terms {
  if a.is_empty() or b.is_empty() { return Terms.zero(a.layout.variables) }

  // The working memory goes by the number of rows, so those come from the shorter factor.
  if a.size > b.size { return product(b, a, prime) }

  // Modulo a prime the leading terms can't vanish, so this is just the layout that the result
  // needs.
  layout = Layout.new(a.layout.variables, a.degree() + b.degree())
  match layout.words {
    1 => merged<1>(a, b, layout, prime)
    2 => merged<2>(a, b, layout, prime)
    else => merged<0>(a, b, layout, prime)
  }
}

fn merged<fixed>(rows: Terms, columns: Terms, layout: Layout, prime: Modulus) -> Terms {
  var products = Products<fixed>.new(rows, 0, layout, prime)
  var out = Terms.new(layout), key = layout.constant_key()
  products.notice_columns(columns)
  while not products.is_empty() {
    key.copy_from(products.next_key())
    out.push(key, products.take_all(key, columns))
  }

  out
}
