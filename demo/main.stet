// A program that uses the package. It finds where a circle meets a parabola, and then shows that
// large powers need no special care.

import packed_poly { Ring }

fn main() {
  ring = Ring.new(1_000_003, ["x", "y"])
  circle = ring.parse("x^2 + y^2 - 2")
  Console.print("circle: {circle}")
  Console.print("its slope in x: {circle.derivative("x")}")

  // The roots of this are where the circle meets the parabola y = x^2.
  crossings = circle.substitute("y", ring.parse("x^2"))
  Console.print("on y = x^2: {crossings}")
  Console.print("at x = 1: {crossings.evaluate([1, 0])}")
  Console.print("without that root: {crossings.divide(ring.parse("x - 1")).quotient}")

  // A remainder is a simpler polynomial that has the same values on the circle.
  cube = ring.parse("x + y").power(3)
  division = cube.divide(circle)
  Console.print("{cube} = ({division.quotient}) * circle + ({division.remainder})")

  // Eliminating x from both equations leaves one for the crossings' heights.
  system = ring.ideal([circle, ring.parse("y - x^2")])
  Console.print("their heights: {system.eliminate(["x"]).basis()[0]}")
  Console.print("x^6 at a crossing: {system.normal_form(ring.parse("x^6"))}")

  // These exponents don't fit the fields that the ring began with, so those widen.
  high = ring.parse("x^3000000000 + y")
  Console.print("({high})^2 = {high.multiply(high)}")
}
