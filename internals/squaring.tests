// Squaring is called by name here, so it's tested on dividends that division would finish first.

import ../tests/model { basis_of }
import ../tests/packing { packed }
import ../tests/samples { Sampler }

test "squaring gives the model's normal form, wherever its turns end" (seed: Int) {
  var sampler = Sampler.for_systems(seed)
  (variables, prime) = (sampler.ring.variables().size, u64(sampler.ring.prime()))
  basis = basis_of(sampler.system().map(sample => sample.model))
  dividend = sampler.sum_of(8, 5).model
  if basis.is_empty() { return }

  members = basis.map(member => packed(member, variables))
  var divisors = List<read Terms>()
  for member in members { divisors.push(member) }

  var squaring = Squaring.new(packed(dividend, variables), divisors, prime), work = 1000
  loop {
    var turn = Turn { divisors, prime, work_left: work, most_pairs: work / 100 }
    form = squaring.finish(edit turn) catch TurnOver(_) {
      work += work / 4
      continue
    }

    expect form == packed(dividend.divide(basis).1, variables)
    return
  }
}
