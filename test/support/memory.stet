// Measures the memory that a product takes. It should have a process of its own, so that it can't
// use working space that another has freed.

import exec
import io
import packed_poly { Polynomial }
import parallel
import unix { Process }
import ../../internals/layout { Layout }
import ./rerun

// The runtime takes a huge page when its heap passes 32 MB. For some shapes, that falls within the
// product in about one run out of four.
const noise = 2 << 20
const huge_page_note = "the runtime took a huge page"
const most_noisy_readings = 20

type Verdict = low | allowed | high | excessive

// `least` and `most` are the bounds on the bytes that were used beyond those that the result needs.
fn verdict(beyond: Int, least: Int, most: Int) -> Verdict {
  if beyond < least { return :low }
  if beyond <= most { :allowed } else if beyond <= most + noise { :high } else { :excessive }
}

test verdict {
  -6, -5, 100              => :low
  100, -5, 100             => :allowed
  101, -5, 100             => :high
  100 + (2 << 20), -5, 100 => :high
  101 + (2 << 20), -5, 100 => :excessive
}

// Runs the script again for it to `report` one product, and prints that.
//
// A reading that's out of bounds is taken once more, unless it's too high to be noise. A wrong
// answer gets no second try either. A high one that has a huge page in it doesn't count as a try.
pub fn check_in_new_process(cores: Int, arguments: [Str]) {
  var tries = 0, noisy = 0
  while tries < 2 and noisy < most_noisy_readings {
    padding = exec.Variable { name: "PADDING_MB", value: "{noisy}" }
    reading = rerun.on_cores(cores, arguments, [padding])
    for line in reading.lines() { Console.print("  {line}") }
    if reading.contains(Verdict.allowed.name) { return }
    if reading.contains(Verdict.excessive.name) { break }

    is_noisy = reading.contains(Verdict.high.name) and reading.contains(huge_page_note)
    if is_noisy { noisy += 1 } else { tries += 1 }
  }

  panic("the product took too much memory, or too little for it all to have been measured")
}

pub fn report(used: Int, needed: Int, least: Int, most: Int) {
  found = verdict(used - needed, least, most).name
  Console.print("{(used - needed) / 1024} KB beyond the result's {needed / 1024} KB is {found}")
}

// Reports a dense product that was made on four cores.
pub fn report_dense(used: Int, a: Polynomial, b: Polynomial, product: Polynomial) {
  needed = product.term_count() * term_bytes(product)
  for_cores = if product.term_count() < 1_000_000 { 4 << 19 } else { 0 }
  report(used, needed, -needed / 2, needed / 10 + for_cores + dense_allowance(a, b, product))
}

// This is what NOTES.md allows a dense product besides a tenth of its result.
pub fn dense_allowance(a: Polynomial, b: Polynomial, product: Polynomial) -> Int {
  (6 << 20) + copy_bytes(a, product) + copy_bytes(b, product)
}

fn copy_bytes(factor: Polynomial, product: Polynomial) -> Int {
  is_allowed = factor.term_count() <= 1 << 17 and term_bytes(factor) < term_bytes(product)
  if is_allowed { factor.term_count() * term_bytes(product) } else { 0 }
}

pub fn term_bytes(f: Polynomial) -> Int {
  degree = f.degree() else panic("it isn't zero")
  words = Layout.new(f.ring.variables().size, degree).words
  8 * words + (if f.ring.prime() < 1 << 16 { 2 } else { 8 })
}

// Returns a product, and how far the process's peak memory rose while it was made.
pub fn measured_product(a: Polynomial, b: Polynomial) -> (Polynomial, Int) {
  // The threads' stacks belong to the process, so they're made before anything is measured.
  _ = parallel.filled_by(1 << 12, at => at)

  held = ballast()
  huge_before = huge_page_kilobytes()
  before = peak_memory()
  product = a.multiply(b)
  rise = peak_memory() - before
  if huge_page_kilobytes() > huge_before { Console.print(huge_page_note) }

  // Using the ballast here keeps it from being freed early.
  Log.line("the peak rose by {rise / 1024} KB, after {held.size} blocks of ballast")
  (product, rise)
}

pub fn peak_memory() -> Int {
  :ok(_, _, bytes) = Process.resource_usage() else panic("can't read the peak memory")
  bytes
}

// This is 0 on a system that doesn't say.
fn huge_page_kilobytes() -> Int {
  totals = io.read_text("/proc/self/smaps_rollup") catch _ { return 0 }
  for line in totals.lines() {
    if line.words().list() is ["AnonHugePages:", size, _] { return size.to_int() else 0 }
  }

  0
}

// A peak that was inherited, or blocks that were freed in making the factors, would hide a
// product's memory. So this takes up blocks of each size until the peak has risen by a megabyte.
fn ballast() -> List<List<u8>> {
  var blocks = padding_blocks()
  for bits in reverse 13..=21 {
    earlier = peak_memory()
    while peak_memory() < earlier + (1 << 20) { blocks.push(List.filled((1 << bits) - 128, u8(1))) }
  }

  blocks
}

// On one core, a huge page comes at the same point of every run. These small blocks move that
// point.
fn padding_blocks() -> List<List<u8>> {
  megabytes = Env.get("PADDING_MB")?.to_int() else 0
  List.filled_by(128 * megabytes, _ => List.filled(8000, u8(1)))
}
