// Lets a test give the model's polynomials to one of the package's internal methods.

import packed_poly { Term }
import ../internals/pile { Pile }
import ../internals/terms { Terms }
import ./model { Model }

pub fn packed(model: Model, variables: Size) -> Terms {
  var pile = Pile.new(variables)
  for exponents, coefficient in model.coefficients { pile.add(exponents, u64(coefficient)) }
  pile.combined(u64(model.prime))
}

pub fn unpacked(terms: Terms, prime: Int) -> Model {
  Model.of(prime, List.filled_by(terms.size, at => Term {
    coefficient: Int(terms.coefficient(at)),
    exponents: terms.layout.exponents(terms.key(at)),
  }))
}
