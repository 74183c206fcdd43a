// Multiplies dense blocks in vectors.
//
// One factor's blocks are cut into tiles, and the other's into windows. A tile times a window is 16
// products, which land in four neighboring slots. They're added up as floats, once for each plane
// of the coefficients' limbs.

import ./limbs { Limbs }
import ./modular { Factor, Modulus }
import ./page { is_narrow }
import ./sums { Block }
import ./workers

const lanes = 4
const window_size = 2 * lanes - 1

// A sum can be touched this far beyond the last slot that a product lands in.
pub const overhang = 2 * lanes

// The patches of all the planes may take this many bytes, which is little beside a large result.
const most_bytes = 3 << 20
const most_bytes_with_tables = 9 << 19

// The coefficients of `size` neighboring slots, of which the last four begin at `slot`.
type Patch<size> { slot: u32, values: [F64; size] }

type Tile = Patch<lanes>
type Window = Patch<window_size>

// The tiles of one factor's blocks and the windows of the other's, with a weight for each plane.
pub type Tiling {
  tiles: Patches<lanes>,
  windows: Patches<window_size>,
  pub readonly weights: List<Factor>,
}

// Returns none if the blocks have so many gaps, or need so many planes, that their terms are
// quicker to take one at a time. `slots` counts those of every core's table, if they're large.
pub fn Tiling.of(rows: [Block], columns: [Block], prime: Modulus, slots: Size = 0) -> Tiling? {
  cells = rows.sum(block => block.slots.size) * columns.sum(block => block.slots.size)

  // Every slot that two blocks reach has to be drained, so most of those should get a product.
  if rows.sum(extent) * columns.size + columns.sum(extent) * rows.size > 2 * cells { return none }

  tiles = rows.sum(block => patch_count(block.slots, lanes))
  windows = columns.sum(block => patch_count(block.slots, window_size))
  plane_bytes = 8 * (tiles * (lanes + 1) + windows * (window_size + 1))

  // A tile times a window takes as long as two pairs of narrow terms, or one pair of wide ones.
  affordable = min(most_bytes / plane_bytes, most_bytes_with_tables / (plane_bytes + 8 * slots))
  most_planes = min(cells / (windows * tiles * (1 + Int(is_narrow(prime)))), affordable)
  if most_planes == 0 { return none }

  Tiling.new(
    rows,
    columns,
    if most_planes >= 6 { 3 } else if most_planes >= 3 { 2 } else { 1 },
    prime,
  )
}

// Returns none if a sum might be rounded, even with `most_limbs`.
fn Tiling.new(rows: [Block], columns: [Block], most_limbs: Int, prime: Modulus) -> Tiling? {
  (a, b) = (coefficients_of(rows, prime), coefficients_of(columns, prime))
  limbs = try Limbs.fewest(a, b, most_limbs)
  Tiling {
    tiles: Patches<lanes>.new(rows, a, limbs),
    windows: Patches<window_size>.new(columns, b, limbs),
    weights: limbs.planes().map(plane => limbs.weight(plane, prime)),
  }
}

fn extent(block: Block) -> Int { block.slots[0] - block.slots[block.slots.size - 1] }

fn coefficients_of(blocks: [Block], prime: Modulus) -> List<Int> {
  var all = List<Int>()
  all.reserve_exact(blocks.sum(block => block.slots.size))
  for block in blocks {
    for value in block.narrow { all.push(modular.nearest_to_zero(value, prime)) }
    for value in block.wide { all.push(modular.nearest_to_zero(value, prime)) }
  }

  all
}

// Adds the product of two blocks to `sums`, which has a table for each plane.
pub fn Tiling.add_product(self, row: Int, column: Int, edit sums: [F64]) {
  size = sums.size / @weights.size
  for plane in 0..@weights.size {
    add_products(@tiles.of(plane, row), @windows.of(plane, column), edit sums.chunk(plane, size))
  }
}

// In each plane, a block's patches run from its start to the next block's.
type Patches<size> { planes: List<List<Patch<size>>>, starts: List<Size> }

// `coefficients` has those of all the blocks.
fn Patches.new(blocks: [Block], coefficients: [Int], limbs: Limbs) -> Patches<size> {
  var starts: List<Size> = [0]
  for block in blocks {
    starts.push(starts[starts.size - 1] + patch_count(block.slots, size))
  }

  // A strip is too short to wake other cores for. Its own would start a new band while it waited.
  all = limbs.planes()
  planes = workers.filled_by(all.size, 3 * coefficients.size, at => {
    plane = all[at]
    var patches = List<Patch<size>>(), passed = 0
    patches.reserve_exact(starts[starts.size - 1])
    for block in blocks {
      each_patch(block.slots, size, (slot, first) => {
        var values = [0.0; size], term = first
        while term >= 0 and block.slots[term] < slot + lanes {
          values[block.slots[term] - (slot + lanes - size)] =
            F64(limbs.part(plane, coefficients[passed + term]))
          term -= 1
        }

        patches.push(Patch { slot: u32(slot), values })
      })

      passed += block.slots.size
    }

    patches
  })

  Patches { planes, starts }
}

inline fn Patches.of(self, plane: Int, block: Int) -> [Patch<size>] {
  @planes[plane][@starts[block]..@starts[block + 1]]
}

fn patch_count(slots: [u32], size: Int) -> Int {
  var count = 0
  each_patch(slots, size, (_, _) => { count += 1 })
  count
}

// Passes `visit` each patch's slot and its lowest term, from the lowest up. The patches' last four
// slots never overlap, and cover each term and the `size - lanes` slots above it.
inline fn each_patch(slots: [u32], size: Int, visit: fn(Int, Int)) {
  var covered = 0
  for term, slot in reverse slots {
    covered = max(covered, slot)
    while covered <= slot + (size - lanes) {
      visit(covered, term)
      covered += lanes
    }
  }
}

// Two windows are held in registers at a time, which halves the reading of tiles.
simd fn add_products(tiles: [Tile], windows: [Window], edit sums: [F64]) {
  half = windows.size / 2
  for at in 0..half {
    (first, second) = (Held.of(windows[at]), Held.of(windows[half + at]))
    for tile in tiles {
      first.add_times(tile, edit sums)
      second.add_times(tile, edit sums)
    }
  }

  if windows.size % 2 == 1 {
    last = Held.of(windows[windows.size - 1])
    for tile in tiles { last.add_times(tile, edit sums) }
  }
}

// A window, shifted once for each of a tile's coefficients.
type Held { slot: u32, shifted: [[F64; lanes]; lanes] }

inline fn Held.of(window: Window) -> Held {
  var shifted = [[0.0; lanes]; lanes]
  for shift in 0..lanes {
    for lane in 0..lanes {
      shifted[shift][lane] = window.values[lanes - 1 - shift + lane]
    }
  }

  Held { slot: window.slot, shifted }
}

inline fn Held.add_times(self, tile: Tile, edit sums: [F64]) {
  start = Int(@slot) + tile.slot
  edit reached = sums[start..start + lanes]
  var totals = [0.0; lanes]
  for lane in 0..lanes { totals[lane] = reached[lane] }
  for shift in 0..lanes {
    for lane in 0..lanes {
      totals[lane] = @shifted[shift][lane].mul_add(tile.values[shift], totals[lane])
    }
  }

  for lane in 0..lanes { reached[lane] = totals[lane] }
}
