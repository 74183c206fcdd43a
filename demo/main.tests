import system { FakeLog, FakeStdout }

test "the demo prints its working" {
  var stdout = FakeStdout.new()
  code = with Console = edit stdout, Log = FakeLog.new() { main() }
  expect code == 0
  expect stdout.out.utf8_lossy() == """
    circle: x^2 + y^2 - 2
    its slope in x: 2*x
    on y = x^2: x^4 + x^2 - 2
    at x = 1: 0
    without that root: x^3 + x^2 + 2*x + 2
    x^3 + 3*x^2*y + 3*x*y^2 + y^3 = (x + 3*y) * circle + (2*x*y^2 - 2*y^3 + 2*x + 6*y)
    their heights: y^2 + y - 2
    x^6 at a crossing: 3*y - 2
    (x^3000000000 + y)^2 = x^6000000000 + 2*x^3000000000*y + y^2

    """
}
