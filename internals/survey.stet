// What a polynomial's keys have in common, which decides how they can be cut into blocks.

import ./layout { Field, Layout }
import ./page { read_ahead }
import ./terms { Placed, Terms }
import ./workers

// Only one pair of neighbors in this many is compared.
const neighbor_step = 5

// Pages can be so short that a survey of each would take more memory than a product is allowed.
const most_batches = 32

pub type Survey {
  layout: Layout,
  // Keys that have the largest value of each field, and every bit that any key has.
  highest: List<u64>,
  bits: List<u64>,
  // For the degree and then each variable, about how many keys first differ from the one before
  // there.
  breaks: List<Int>,
}
  where highest.size == layout.words
    and bits.size == layout.words
    and breaks.size == layout.variables + 1

fn Survey.new(layout: Layout) -> Survey {
  zeros = layout.constant_key()
  Survey { layout, highest: zeros, bits: zeros, breaks: List.filled(layout.variables + 1, 0) }
}

pub fn Survey.of_all(terms: Terms) -> Survey {
  pages = terms.placed_pages()
  if pages.size <= 1 { return Survey.of(pages, terms.layout) }

  batches = pages.chunks(pages.size.ceil_div(most_batches)).list()
  parts = workers.filled_by(batches.size, terms.size, at => Survey.of(batches[at], terms.layout))
  var survey = Survey.new(terms.layout)
  for part in parts { survey.include(part) }
  survey
}

fn Survey.of(pages: [Placed], layout: Layout) -> Survey {
  var survey = Survey.new(layout)
  for placed in pages { survey.add_page(placed.page.keys) }
  survey
}

fn Survey.add_page(edit self, keys: [u64]) {
  layout = @layout
  (format, words) = (layout.format, layout.words)
  for word in 0..words {
    var highest = @highest[word], bits = @bits[word]
    for at in word..keys.size by words {
      keys.prefetch(at + read_ahead)
      bits |= keys[at]
      if not format.divides(keys[at], highest) {
        highest = format.common_multiple(keys[at], highest)
      }
    }

    (@highest[word], @bits[word]) = (highest, bits)
  }

  for at in words..keys.size by words * neighbor_step {
    @breaks[layout.first_difference(keys[at - words..], keys[at..])] += neighbor_step
  }

  // A block ends with its page.
  @breaks[0] += 1
}

fn Survey.include(edit self, other: Survey) {
  for word in 0..@layout.words {
    @highest[word] = @layout.format.common_multiple(@highest[word], other.highest[word])
    @bits[word] |= other.bits[word]
  }

  for at, count in other.breaks { @breaks[at] += count }
}

// Returns the survey that the same terms would have in another layout, which has to hold them.
pub fn Survey.into_layout(take self, layout: Layout) -> Survey {
  if layout == @layout { return self }

  (highest, bits) = (layout.repacked(@layout, @highest), layout.repacked(@layout, @bits))
  Survey { layout, highest, bits, breaks: @breaks }
}

pub fn Survey.highest_in(self, field: Field) -> u64 { field.of(@highest[field.word]) }

pub fn Survey.bits_in(self, field: Field) -> u64 { field.of(@bits[field.word]) }

// Returns about how many runs of keys there are that agree on their first `fields` fields.
pub fn Survey.runs(self, fields: Size) -> Int { max(1, @breaks[..fields].sum()) }
