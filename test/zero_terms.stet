// Checks that a zero term of a huge degree costs little, in a text that has 20,000 variables.

import packed_poly { Ring }
import ./support/memory
import ./support/rerun

const huge_power = "x1^4611686018427387904"

// Reads the sum of all the variables between two other texts, and prints the peak memory.
fn measure(before: Str, after: Str) {
  names = List.filled_by(20_000, at => "x{at + 1}")
  sum = names.join(" + ")
  polynomial = Ring.new(32_003, names.map(name => name[..])).parse("{before}{sum}{after}")
  if "{polynomial}" != sum { panic("the text was misread") }
  Console.print("{memory.peak_memory()}")
}

fn peak_with(before: Str, after: Str) -> Int {
  bytes = rerun.on_cores(4, [before, after]).trim().to_int() else panic("that isn't a reading")
  Console.print("{before}x1 + … + x20000{after} takes {bytes >> 20} MB")
  bytes
}

fn main() {
  if Env.args() is [before, after] { return measure("{before}", "{after}") }

  alone = peak_with("", "")
  peaks = [
    peak_with("0*{huge_power} + ", ""),
    peak_with("32003*{huge_power} + ", ""),
    peak_with("", " + 0*{huge_power}"),
  ]

  if peaks.any(peak => peak > 2 * alone) { panic("a zero term took too much memory") }
}
