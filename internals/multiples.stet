// Finds or estimates a dividend's multiples, which are its terms that the divisor's leading term
// divides.

import ./layout { Layout }
import ./modular { Modulus }
import ./page { Page }
import ./sampling { scattered }
import ./terms { Terms, Writer }

pub const sample_size = 64

// How many multiples there are among about `sample_size` terms, or among all if there are no more.
pub type Sample { pub readonly count: Int }

// The divisor has to fit in the terms' layout.
pub inline fn Sample.of(terms: Terms, divisor: Terms) -> Sample {
  // Small divisions can't afford to copy the key.
  if divisor.layout.words == terms.layout.words { return Sample.by_key(terms, divisor.key(0)) }
  Sample.by_key(terms, divisor.key_in(terms.layout, 0))
}

fn Sample.by_key(terms: Terms, key: [u64]) -> Sample {
  require terms.size > 0

  step = terms.size.ceil_div(sample_size)
  var count = 0, next = 0, jumps: Size = 0
  for placed in terms.placed_pages() {
    while next < placed.start + placed.page.size() {
      decreases placed.start + placed.page.size() - next

      count += Int(terms.layout.divides(key, placed.page.keys.chunk(next - placed.start, key.size)))
      if step == 1 {
        next += 1
      } else {
        jumps += 1
        next += step.ceil_div(2) + scattered(jumps, step)
      }
    }
  }

  Sample { count }
}

// Returns what a sample should find, if this many of some terms are multiples.
pub fn Sample.expected(multiples: Size, terms: Size) -> Sample {
  Sample { count: (sample_size * multiples).ceil_div(terms) }
}

pub fn Sample.has_many(self) -> Bool { @count >= sample_size / 4 }

// Returns about how many of this many terms are multiples.
pub fn Sample.share_of(self, terms: Size) -> Int { terms * @count / sample_size }

// Returns the terms that the divisor's leading term divides. It has to fit in their layout.
pub fn multiples_in(terms: Terms, divisor: Terms, prime: Modulus) -> Terms {
  key = divisor.key_in(terms.layout, 0)
  terms.map_parts(terms.layout, (start, end) => {
    var out = Writer.new(terms.layout, prime, min(256, (end - start) / 4))
    terms.each_page(start, end, (page, from, to) => {
      if key.size == 1 {
        copy_multiples<1>(page, from, to, key, terms.layout, edit out)
      } else {
        copy_multiples<0>(page, from, to, key, terms.layout, edit out)
      }
    })

    out.finish()
  })
}

simd fn copy_multiples<fixed>(
  page: Page,
  from: Int,
  to: Int,
  key: [u64],
  layout: Layout,
  edit out: Writer,
) {
  (format, words) = (layout.format, layout.words_as<fixed>())
  keys = page.keys[from * words..to * words]
  layout.each_match<fixed>(
    keys,
    key,
    (word, given) => format.divides(given, word),
    at => {
      out.push_by<fixed>(word => keys[at * words + word], page.coefficient(from + at))
    },
  )
}
