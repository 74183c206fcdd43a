import packed_poly { Term }
import /test/support/moduli { largest_prime }
import ../tests/model { Model }
import ../tests/packing { packed }
import ../tests/samples { Sampler }

test "a fold of several parts agrees with the model" {
  (prime, variable) = (each(65_521, largest_prime), each(0, 2, 4))
  var sampler = Sampler.with_steps(prime, [1, 1, 1, 1, 1])
  model = sampler.sum_of(2 * part_terms, 10).model
  terms = packed(model, 5)
  expect terms.size > part_terms + part_terms / 4

  three = Model.of(prime, [Term { coefficient: 3, exponents: [0, 0, 0, 0, 0] }])
  expect substitute(terms, variable, 3, u64(prime)) == packed(model.substitute(variable, three), 5)
}
