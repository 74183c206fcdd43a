import packed_poly { ParseError, Ring }
import ./samples { Sampler }

fn reprinted(text: Str) -> Text { "{Ring.new(101, ["x", "y", "θ_2"]).parse(text)}" }

test reprinted {
  "0"                                   => "0"
  "-x"                                  => "-x"
  "1 + y + x"                           => "x + y + 1"
  " 2 * x ^ 2*θ_2*3*x\n + -y - 5 "      => "6*x^3*θ_2 - y - 5"
  "x*y - y*x + x^0"                     => "1"
  "50*x + 51*y"                         => "50*x - 50*y"
  "101000000000000000000000000000007*y" => "7*y"
  "x^9223372036854775807"               => "x^9223372036854775807"
}

fn complaint(text: Str) -> Text {
  reprinted(text) catch ParseError { column, message, .. } { "{column}: {message}" }
}

test complaint {
  ""                        => "1: expected a number or a variable"
  "x +"                     => "4: expected a number or a variable"
  "(x)"                     => "1: expected a number or a variable"
  "x - -y"                  => "5: expected a number or a variable"
  "2x"                      => "2: expected +, - or *"
  "2^3"                     => "2: expected +, - or *"
  "x + xy"                  => "5: the ring has no variable named xy"
  "x^-1"                    => "3: expected an exponent of 0 or more"
  "x^9223372036854775808"   => "1: a term's total degree can't be over 2^63 - 1"
  "x^9223372036854775807*y" => "23: a term's total degree can't be over 2^63 - 1"
}

test "a zero term is checked to its end" {
  start = "0*x^9223372036854775807"
  expect complaint("{start}*y") == "25: a term's total degree can't be over 2^63 - 1"
  expect complaint("{start}*z") == "25: the ring has no variable named z"
  expect complaint("{start}*") == "25: expected a number or a variable"
  expect complaint("{start} y") == "25: expected +, - or *"
  expect reprinted(start) == "0"
}

test "what's shown reads back the same" (seed: Int) {
  var sampler = Sampler.new(seed)
  polynomial = sampler.next(10).polynomial
  expect sampler.ring.parse("{polynomial}") == polynomial
}
