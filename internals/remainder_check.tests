import packed_poly { Ring }
import ../tests/model { Model }
import ../tests/packing { packed }

fn terms_of(text: Str) -> Terms {
  packed(Model.of(7, Ring.new(7, ["x", "y", "z"]).parse(text).terms()), 3)
}

fn passes_check(remainder: Str, divisor: Str) -> Bool {
  is_reduced(terms_of(remainder), terms_of(divisor))
}

test passes_check {
  "0", "1"                     => true
  "1", "1"                     => false
  "x^3 + y^3 + z", "x*y + z"   => true
  "x^3 + y^3 + x*y", "x*y + z" => false
  "x^3 + y", "y^100000"        => true
  "x^100000 + y*z", "y*z^2"    => true
  "x^100000 + y*z^2", "y*z^2"  => false
}
