// What a polynomial's keys have in common, which decides how they can be cut into blocks.

import ./layout { Field, Layout }
import ./page { Page, read_ahead }
import ./terms { Terms }
import ./workers

// Only one pair of neighbors in this many is compared.
const neighbor_step = 5

pub type Survey {
  layout: Layout,
  // Keys that have the largest value of each field, and every bit that any key has.
  highest: List<u64>,
  bits: List<u64>,
  // For the degree and then each variable, about how many keys first differ from the one before
  // there.
  breaks: List<Int>,
}
  where highest.size == layout.words
    and bits.size == layout.words
    and breaks.size == layout.variables + 1

pub fn Survey.new(layout: Layout) -> Survey {
  zeros = layout.constant_key()
  Survey { layout, highest: zeros, bits: zeros, breaks: List.filled(layout.variables + 1, 0) }
}

pub fn Survey.of(page: Page, layout: Layout) -> Survey {
  (format, words, keys) = (layout.format, layout.words, page.keys[..])
  var survey = Survey.new(layout)
  for word in 0..words {
    var highest: u64 = 0, bits: u64 = 0
    for at in word..keys.size by words {
      keys.prefetch(at + read_ahead)
      bits |= keys[at]
      if not format.divides(keys[at], highest) {
        highest = format.common_multiple(keys[at], highest)
      }
    }

    (survey.highest[word], survey.bits[word]) = (highest, bits)
  }

  for at in words..keys.size by words * neighbor_step {
    survey.breaks[layout.first_difference(keys[at - words..], keys[at..])] += neighbor_step
  }

  // A block ends with its page.
  survey.breaks[0] += 1
  survey
}

pub fn Survey.of_all(terms: Terms) -> Survey {
  pages = terms.placed_pages()
  var survey = Survey.new(terms.layout)
  for part in workers.filled_by(
    pages.size,
    terms.size,
    at => Survey.of(pages[at].page, terms.layout),
  ) {
    survey.include(part)
  }

  survey
}

pub fn Survey.include(edit self, other: Survey) {
  for word in 0..@layout.words {
    @highest[word] = @layout.format.common_multiple(@highest[word], other.highest[word])
    @bits[word] |= other.bits[word]
  }

  for at, count in other.breaks { @breaks[at] += count }
}

pub fn Survey.highest_in(self, field: Field) -> u64 { field.of(@highest[field.word]) }

pub fn Survey.bits_in(self, field: Field) -> u64 { field.of(@bits[field.word]) }

// Returns about how many runs of keys there are that agree on their first `fields` fields.
pub fn Survey.runs(self, fields: Size) -> Int { max(1, @breaks[..fields].sum()) }
