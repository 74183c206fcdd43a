import packed_poly { Polynomial, Ring }
import random
import tasks
import /test/support/moduli { largest_prime }
import ./samples { Sampler }

fn plain_text(polynomial: Polynomial) -> Text {
  if polynomial.is_zero() { return "0" }

  prime = polynomial.ring.prime()
  var text = ""
  for at, term in polynomial.terms() {
    is_negative = term.coefficient > prime / 2
    if at > 0 {
      text.add(if is_negative { " - " } else { " + " })
    } else if is_negative {
      text.add("-")
    }

    var factors = List<Text>()
    for variable, name in polynomial.ring.variables() {
      exponent = term.exponents[variable]
      if exponent > 0 {
        factors.push(if exponent == 1 { "{name}" } else { "{name}^{exponent}" })
      }
    }

    magnitude = if is_negative { prime - term.coefficient } else { term.coefficient }
    if magnitude != 1 or factors.is_empty() { factors.insert(0, "{magnitude}") }
    text.add(factors.join("*"))
  }

  text
}

test "the text is what a plain printer writes" (seed: Int, count: u8) {
  var sampler = Sampler.new(seed)
  polynomial = sampler.sum_of(count, 5).polynomial
  expect "{polynomial}" == plain_text(polynomial)
}

test "a text of many pages, with names of any length, is what a plain printer writes" {
  ring = Ring.new(each(65_521, largest_prime), ["x", "θ_2", "seven77", "a_rather_long_name"])
  polynomial = ring.parse("1 - x + θ_2 + seven77 + a_rather_long_name").power(39)
  text = "{polynomial}"
  expect text == plain_text(polynomial) and ring.parse(text) == polynomial
}

test "one very long term may come before many short ones" {
  name = "n".repeat(4_000_000)
  ring = Ring.new(32_003, [name[..], "x", "y"])
  text = "{name}^500 + {ring.parse("1 + x + y").power(400)}"
  expect "{ring.parse(text)}" == text
}

// These texts are all under 2 MB. Reading one makes pages of very different sizes.
test "printing needs little memory, however the terms' lengths vary" (seed: Int) {
  var rng = random.new(seed)
  name = "n".repeat(rng.between(1, 500_000))
  ring = Ring.new(32_003, [name[..], "x"])
  count = rng.between(1, 20_000)
  var terms = List.filled_by(count, at => "x^{count - at}")
  for at in [0, rng.below(count), count - 1] {
    if rng.chance(0.5) { terms[at] = "{name}^{count - at}" }
  }

  polynomial = ring.parse(terms.join(" + "))
  text = tasks.isolated(limits: tasks.Limits { memory: 16 << 20 }, () => "{polynomial}")
  expect text == plain_text(polynomial)
}
