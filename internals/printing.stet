// Writes a polynomial as text, such as "3*x^2*y - z + 1".

import parallel
import ./layout { Field, Layout }
import ./modular { Modulus }
import ./page { Page }
import ./terms { Terms }

// This many pages are printed at once, on several cores, while the last lot are added to the text.
const batch_pages = 18

// The text's size is guessed from the first page, whose terms may be far longer than the rest. So
// the guess is only trusted up to this many bytes for each word of the keys. A longer text grows.
const trusted_bytes_per_word = 64

pub fn text_of(terms: Terms, names: [Text], prime: Modulus) -> Text {
  pages = terms.placed_pages()
  if pages.is_empty() { return "0" }

  printer = Printer.new(terms, names, prime)
  first = printer.text_of(pages[0].page)
  guess = first.size.ceil_div(pages[0].page.size()) * (2 * terms.size - pages[0].page.size())
  var text = ""
  text.reserve(min(guess, trusted_bytes_per_word * terms.size * terms.layout.words))
  if first[1] == '-' { text.push('-') }
  text.add(first[sign_size..])

  var printed = List<Text>()
  for batch in pages[1..].chunks(batch_pages) {
    (_, next) = parallel.both_complete(
      () => {
        for piece in printed { text.add(piece) }
      },
      () => parallel.map(batch, placed => printer.text_of(placed.page)),
    )

    printed = next
  }

  for piece in printed { text.add(piece) }
  text
}

const sign_size = " + ".size

type Printer { layout: Layout, prime: Modulus, variables: List<Variable> }

// `powers` has the text of its first few powers, as far as they fit in a word.
type Variable { name: Str, field: Field, powers: List<Snippet> }

// Up to eight bytes, with the first as the least significant.
type Snippet { bytes: u64, size: u8 }

fn Printer.new(terms: Terms, names: [Text], prime: Modulus) -> Printer {
  highest = min(min(terms.degree(), 999), terms.size / 16 - 1)
  variables = List.filled_by(names.size, at => {
    Variable {
      name: names[at],
      field: terms.layout.field(at),
      powers: snippets(names[at], highest),
    }
  })

  Printer { layout: terms.layout, prime, variables }
}

fn snippets(name: Str, highest: Int) -> List<Snippet> {
  var all = List<Snippet>(), bytes = List<u8>()
  for exponent in 0..=highest {
    bytes.clear()
    write_power(edit bytes, name, exponent)
    if bytes.size > 8 { break }
    all.push(Snippet { bytes: bytes.load_le64_padded(), size: u8(bytes.size) })
  }

  all
}

fn write_power(edit bytes: List<u8>, name: Str, exponent: Int) {
  if exponent == 0 { return }
  bytes.push('*')
  bytes.extend(name)
  if exponent == 1 { return }
  bytes.push('^')
  bytes.extend_number(exponent, 10)
}

// Every term begins with " + " or " - ", even the first.
simd fn Printer.text_of(self, page: Page) -> Text {
  var bytes = List<u8>()
  bytes.reserve(48 * page.size())
  for at in 0..page.size() {
    (key, coefficient) = (page.keys.chunk(at, @layout.words), page.coefficient(at))
    magnitude = min(coefficient, @prime - coefficient)
    bytes.put_le16(u16(' ') | (u16("+-".bytes[Int(magnitude != coefficient)]) << 8))

    // With no number, the space goes where the first variable's * would be.
    space = bytes.size
    if magnitude != 1 or key[0] == 0 {
      bytes.push(' ')
      bytes.extend_number(Int(magnitude), 10)
    }

    for variable in @variables {
      exponent = Int(variable.field.of(key[variable.field.word]))
      if variable.powers.get(exponent) is some(snippet) {
        end = bytes.size + snippet.size
        bytes.put_le64(snippet.bytes)
        bytes.truncate(end)
      } else {
        write_power(edit bytes, variable.name, exponent)
      }
    }

    bytes[space] = ' '
  }

  bytes.into_text() else panic("names and numbers are text")
}
