// What becomes of a product's bands.

import ./addition { Adder }
import ./grid { Band }
import ./layout { Layout }
import ./modular { Modulus }
import ./terms { Terms }

// The layout is wide enough for the product. If there's a minuend, which has that layout, the
// result is that minus the product.
pub data Target { layout: Layout, prime: Modulus, minuend: read Terms? = none }

// Works out the bands on several cores. Each is subtracted as soon as it's made, so a difference
// never holds the whole product.
pub inline fn Target.join(self, bands: [Band], product_in: pure fn(Int) -> Terms) -> Terms {
  Terms.from_parts(@layout, bands.size, at => {
    product = product_in(at)
    minuend = @minuend else return product
    Adder { layout: @layout, sign: :minus, prime: @prime }.sum_within(minuend, product, bands[at])
  })
}

// This is for a product that was made in one piece.
pub inline fn Target.finish(self, take product: Terms) -> Terms {
  minuend = @minuend else return product
  addition.sum(minuend, :minus, product, @prime)
}
