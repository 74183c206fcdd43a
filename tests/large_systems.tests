import packed_poly { Ideal, Polynomial }
import /test/support/systems { cyclic, katsura }

fn generated_by(system: [Polynomial]) -> Ideal { system[0].ring.ideal(system) }

// Returns the number of members, and of their terms.
fn sizes(ideal: Ideal) -> (Int, Int) {
  (ideal.basis().size, ideal.basis().sum(member => member.term_count()))
}

test "the cyclic system in six variables" {
  ideal = generated_by(cyclic(6, 32_003))
  expect sizes(ideal) == (70, 1757)
  expect "{ideal.basis()[0]}".starts_with("x4*x5^2*x6^6 + 5150*x5*x6^8 - 819*x2*x4*x5 ")
  expect "{ideal.basis()[69]}" == "x1 + x2 + x3 + x4 + x5 + x6"
}

test "Katsura's system in eight variables" {
  ideal = generated_by(katsura(7, 32_003))
  expect sizes(ideal) == (128, 12_221)
  expect "{ideal.basis()[0]}".starts_with("u7^8 + 14905*u7^7 - 9332*u6^6 ")
}

test "Katsura's system in six variables, with all but the last eliminated" {
  left = generated_by(katsura(5, 32_003)).eliminate(["u0", "u1", "u2", "u3", "u4"])
  expect sizes(left) == (1, 32)
  text = "{left.basis()[0]}"
  expect text.starts_with("u5^32 + 2244*u5^31 + 6534*u5^30 ")
  expect text.ends_with(" + 12589*u5^2 - 6550*u5")
}
