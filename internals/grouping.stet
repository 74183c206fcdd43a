// Sorts a polynomial's terms by their power of one variable.

import ./layout { Degree, Layout }
import ./modular { Modulus }
import ./page { Page }
import ./terms { Flat, Terms, part_terms }
import ./workers

// Each part makes a page for every power, so large parts keep those pages from being tiny.
const most_parts = 32

// Powers below this are their own place in a list, and the others are looked up in a Map.
const small_powers = 256

// The polynomial that multiplies one power of the variable. Its fields may be wider than it needs.
pub data Group { exponent: Degree, factor: Terms }

// Returns the groups with the highest power first.
pub fn split_by_power(a: Terms, variable: Size, prime: Modulus) -> List<Group> {
  size = max(part_terms, a.size.ceil_div(most_parts))
  parts = workers.filled_by(a.size.ceil_div(size), a.size, at => {
    (start, end) = (at * size, min(a.size, (at + 1) * size))
    if a.layout.words == 1 {
      split_range<1>(a, start, end, variable, prime)
    } else {
      split_range<0>(a, start, end, variable, prime)
    }
  })

  var groups = List<Group>()
  for piece in take highest_first(parts) {
    if groups.last()?.exponent != piece.rank {
      groups.push(Group { exponent: piece.rank, factor: Terms.new(a.layout) })
    }

    groups[groups.size - 1].factor.add_page(take piece.page)
  }

  groups
}

// Some terms that belong together. `rank` is what they're sorted by, such as their power of a
// variable or their degree.
pub data Piece { rank: Degree, page: Page }

// Pieces that have the same rank stay in the order of their parts.
pub fn highest_first(take parts: List<List<Piece>>) -> List<Piece> {
  var pieces = List<Piece>()
  for part in take parts { pieces.append(part) }
  pieces.sort_by_int(piece => -piece.rank)
  pieces
}

simd fn split_range<fixed>(
  a: Terms,
  start: Int,
  end: Int,
  variable: Size,
  prime: Modulus,
) -> List<Piece> {
  words = a.layout.words_as<fixed>()
  (field, unit) = (a.layout.field(variable), a.layout.key_of(variable))
  word = if fixed == 1 { 0 } else { field.word }
  var bins = List.filled_by(min(min(a.degree(), end - start) + 1, small_powers), exponent => Bin {
    exponent,
  })

  var others = Map<Int, Size>()
  direct = bins.size
  a.each_page(start, end, (page, from, to) => {
    for at in from..to {
      exponent = Int(field.of(page.keys[at * words + word]))
      place = if exponent < direct { exponent } else { place_of(exponent, edit bins, edit others) }
      bins[place].count += 1
    }
  })

  for edit bin in bins {
    bin.keys = List.filled(bin.count * words, u64(0))
    bin.coefficients = List.filled(replace(edit bin.count, 0), u64(0))
  }

  a.each_page(start, end, (page, from, to) => {
    for at in from..to {
      key = page.keys.chunk(at, words)
      exponent = field.of(key[word])
      place = if exponent < direct {
        Int(exponent)
      } else {
        place_of(Int(exponent), edit bins, edit others)
      }

      edit bin = bins[place]
      for index, edit lowered in bin.keys.chunk(bin.count, words) {
        lowered = key[index] - unit[index] * exponent
      }

      bin.coefficients[bin.count] = page.coefficient(at)
      bin.count += 1
    }
  })

  var pieces = List<Piece>()
  for bin in take bins {
    Bin { exponent, count, keys, coefficients } = take bin
    if count > 0 {
      pieces.push(Piece { rank: exponent, page: Page.new(a.layout, prime, keys, coefficients) })
    }
  }

  pieces
}

type Bin { exponent: Degree, count: Int = 0, keys: List<u64> = [], coefficients: List<u64> = [] }

fn place_of(exponent: Degree, edit bins: List<Bin>, edit others: Map<Int, Size>) -> Int {
  place = others.get_or_insert(exponent, bins.size)
  if place == bins.size { bins.push(Bin { exponent }) }
  place
}
