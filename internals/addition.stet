// Sums and differences.

import ./grid { Band }
import ./layout { Layout }
import ./modular { Modulus }
import ./page { is_greater, read_ahead }
import ./terms { Flat, Terms, Writer, part_terms }

// This many terms of each side are read at a time, so that both stay in the nearest cache.
const window_terms = 512

// This many terms are moved at once if they all come from one side, or all have a match.
const streak = 8

pub type Sign = plus | minus

// Returns a + b or a - b. If one has narrower fields, its keys are widened as they're read.
pub fn sum(a: Terms, sign: Sign, b: Terms, prime: Modulus) -> Terms {
  layout = a.layout.or_wider(b.layout)
  adder = Adder { layout, sign, prime }
  if a.size + b.size <= window_terms {
    var out = Writer.new(layout, prime, a.size + b.size)
    a.with_flat(layout, (keys, coefficients) => {
      b.with_flat(layout, (other_keys, other_coefficients) => {
        right = Side { keys: other_keys, coefficients: other_coefficients }
        adder.write_all(Side { keys, coefficients }, right, edit out)
      })
    })

    return out.finish().narrowed()
  }

  longer = if a.size >= b.size { a } else { b }
  cuts = List.filled_by(
    (longer.size - 1) / part_terms,
    at => longer.key_in(layout, (at + 1) * part_terms),
  )
  bands = grid.bands_between(cuts, layout.words)
  Terms.from_parts(layout, bands.size, at => adder.sum_within(a, b, bands[at])).narrowed()
}

// Adds up many polynomials. It adds those of like sizes first, so that a long one isn't rewritten
// for each short one.
pub type Total { layout: Layout, prime: Modulus, longest_first: List<Terms> }

pub fn Total.new(layout: Layout, prime: Modulus) -> Total {
  Total { layout, prime, longest_first: [] }
}

pub fn Total.add(edit self, take terms: Terms) {
  if terms.is_empty() { return }

  // Parts that come in order only have to be joined.
  if edit @longest_first.last() is some(last) and last.is_all_above(terms) {
    return last.append(terms.into_layout(last.layout))
  }

  var merged = terms
  while @longest_first.last()?.size is some(size) and size <= 2 * merged.size {
    merged = sum(@longest_first.remove(@longest_first.size - 1), :plus, merged, @prime)
  }

  @longest_first.push(merged)
}

pub fn Total.finish(take self) -> Terms {
  var parts = take @longest_first
  var merged = parts.pop() else Terms.new(@layout)
  while parts.pop() is some(longer) { merged = sum(longer, :plus, merged, @prime) }
  merged.narrowed()
}

pub data Adder { layout: Layout, sign: Sign, prime: Modulus }

// Returns the terms of a + b or a - b that are in a band.
pub fn Adder.sum_within(self, a: Terms, b: Terms, band: Band) -> Terms {
  var left = Window.new(a, band, @layout), right = Window.new(b, band, @layout)
  var out = Writer.guessing(@layout, @prime, window_terms)
  loop {
    left.slide()
    right.slide()
    if left.is_done() and right.is_done() { return out.finish() }

    (from_left, from_right) = @write_some(left.unread(), right.unread(), edit out)
    left.next += from_left
    right.next += from_right
  }
}

type Side { keys: [u64], coefficients: [u64] }

inline fn Side.after(self, count: Int, layout: Layout) -> Side {
  Side { keys: @keys[count * layout.words..], coefficients: @coefficients[count..] }
}

// Slides over a range of terms, and shows those from `next` up to `stop`, which are all in one
// page. It copies them, from `start` on, only as far as they have to be widened.
type Window {
  source: read Terms,
  layout: Layout,
  next: Int,
  end: Int,
  start: Int = 0,
  stop: Int = 0,
  page: Int = 0,
  widened: Flat = Flat {},
}

fn Window.new(source: Terms, band: Band, layout: Layout) -> Window {
  Window {
    source,
    layout,
    next: source.count_from(band.high, layout),
    end: source.count_from(band.low, layout),
  }
}

fn Window.is_done(self) -> Bool { @next == @end }

fn Window.unread(self) -> Side {
  if @is_done() {
    return Side { keys: @widened.keys[..0], coefficients: @widened.coefficients[..0] }
  }

  placed = @source.placed_pages()[@page]
  words = @layout.words
  (in_page, in_copy, count) = (@next - placed.start, @next - @start, @stop - @next)
  keys = if @source.layout.words == words {
    placed.page.keys[in_page * words..]
  } else {
    @widened.keys[in_copy * words..]
  }

  coefficients = if placed.page.narrow.is_empty() {
    placed.page.wide[in_page..]
  } else {
    @widened.coefficients[in_copy..]
  }

  Side { keys: keys[..count * words], coefficients: coefficients[..count] }
}

fn Window.slide(edit self) {
  if @next < @stop or @is_done() { return }

  @page = @source.page_of(@next)
  placed = @source.placed_pages()[@page]
  (@start, @stop) = (@next, min(min(@end, @next + window_terms), placed.start + placed.page.size()))
  (from, to, source) = (@start - placed.start, @stop - placed.start, @source.layout)
  if source.words != @layout.words {
    @widened.keys.grow_to(window_terms * @layout.words, 0)
    @layout.repack(
      source,
      placed.page.keys[from * source.words..to * source.words],
      edit @widened.keys[..(to - from) * @layout.words],
    )
  }

  if not placed.page.narrow.is_empty() {
    @widened.coefficients.clear()
    placed.page.copy_coefficients(from, to, edit @widened.coefficients)
  }
}

fn Adder.write_all(self, a: Side, b: Side, edit out: Writer) {
  (from_a, from_b) = @write_some(a, b, edit out)
  if from_a < a.coefficients.size or from_b < b.coefficients.size {
    _ = @write_some(a.after(from_a, @layout), b.after(from_b, @layout), edit out)
  }
}

// Writes until a side runs out or the buffer is full, and returns how many terms it took from each.
// A side that's empty to begin with has no more to come.
inline fn Adder.write_some(self, a: Side, b: Side, edit out: Writer) -> (Int, Int) {
  var done = Progress {}
  out.fill((edit keys, edit coefficients) => {
    done = match @layout.words {
      1 => @merge<1>(a, b, edit keys, edit coefficients)
      2 => @merge<2>(a, b, edit keys, edit coefficients)
      else => @merge<0>(a, b, edit keys, edit coefficients)
    }

    done.written
  })

  (done.left, done.right)
}

type Progress { left: Int = 0, right: Int = 0, written: Int = 0 }

simd fn Adder.merge<fixed>(
  self,
  a: Side,
  b: Side,
  edit keys: [u64],
  edit coefficients: [u64],
) -> Progress {
  words = @layout.words_as<fixed>()
  if a.coefficients.is_empty() or b.coefficients.is_empty() {
    return @copy_only_side(a, b, words, edit keys, edit coefficients)
  }

  var left = 0, right = 0, written = 0
  loop {
    steps =
      min(min(a.coefficients.size - left, b.coefficients.size - right), coefficients.size - written)
    if steps == 0 { return Progress { left, right, written } }

    a.keys.prefetch(left * words + read_ahead)
    a.coefficients.prefetch(left + read_ahead)
    b.keys.prefetch(right * words + read_ahead)
    b.coefficients.prefetch(right + read_ahead)
    if fixed == 1 and steps >= streak {
      (upper, lower) = (a.keys[left..left + streak], b.keys[right..right + streak])
      edit values = coefficients[written..written + streak]
      if upper[streak - 1] > lower[0] {
        keys[written..written + streak].copy_from(upper)
        values.copy_from(a.coefficients[left..left + streak])
        (left, written) = (left + streak, written + streak)
        continue
      }

      if lower[streak - 1] > upper[0] {
        keys[written..written + streak].copy_from(lower)
        for at, value in b.coefficients[right..right + streak] { values[at] = @signed(value) }
        (right, written) = (right + streak, written + streak)
        continue
      }
    }

    if steps >= streak and are_same(a.streak_keys(left, words), b.streak_keys(right, words)) {
      edit values = coefficients[written..written + streak]
      (firsts, seconds) =
        (a.coefficients[left..left + streak], b.coefficients[right..right + streak])
      var zeros = 0
      for at in 0..streak {
        values[at] = modular.add(firsts[at], @signed(seconds[at]), @prime)
        zeros += Int(values[at] == 0)
      }

      if zeros == 0 or zeros == streak {
        keys[written * words..][..streak * words].copy_from(a.streak_keys(left, words))
        (left, right, written) = (left + streak, right + streak, written + streak - zeros)
        continue
      }
    }

    // No branch here depends on which key is larger.
    last = min(written + streak, coefficients.size)
    while left < a.coefficients.size and right < b.coefficients.size and written < last {
      (upper, lower) = (a.keys.chunk(left, words), b.keys.chunk(right, words))
      (is_left_due, is_right_due) = if fixed == 1 {
        (upper[0] >= lower[0], lower[0] >= upper[0])
      } else {
        (not is_greater(lower, upper), not is_greater(upper, lower))
      }

      for at, edit word in keys.chunk(written, words) {
        word = if fixed == 1 {
          max(upper[0], lower[0])
        } else if is_left_due {
          upper[at]
        } else {
          lower[at]
        }
      }

      value = modular.add(
        a.coefficients[left] * u64(is_left_due),
        @signed(b.coefficients[right]) * u64(is_right_due),
        @prime,
      )
      coefficients[written] = value
      (left, right) = (left + Int(is_left_due), right + Int(is_right_due))
      if value == 0 { break }
      written += 1
    }
  }
}

inline fn Adder.copy_only_side(
  self,
  a: Side,
  b: Side,
  words: Size,
  edit keys: [u64],
  edit coefficients: [u64],
) -> Progress {
  left = min(a.coefficients.size, coefficients.size)
  right = min(b.coefficients.size, coefficients.size)
  keys[..left * words].copy_from(a.keys[..left * words])
  keys[..right * words].copy_from(b.keys[..right * words])
  coefficients[..left].copy_from(a.coefficients[..left])
  for at in 0..right { coefficients[at] = @signed(b.coefficients[at]) }
  Progress { left, right, written: left + right }
}

inline fn Side.streak_keys(self, start: Int, words: Size) -> [u64] {
  @keys[start * words..][..streak * words]
}

inline fn are_same(a: [u64], b: [u64]) -> Bool {
  var difference: u64 = 0
  for at, word in a { difference |= word ^ b[at] }
  difference == 0
}

// The coefficient can't be zero.
inline fn Adder.signed(self, coefficient: u64) -> u64 {
  if @sign is :minus { @prime - coefficient } else { coefficient }
}
