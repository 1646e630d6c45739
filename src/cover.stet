// Covers the filled cells among 3 by 3 by 3 with a few solid blocks, since a seam between two cells
// isn't a surface. The cells are in the first three layers of a brick.

import ./brick { Bit, Brick }
import ./fixed { one }

pub const middle = 1 + 4 + 16

// The middle cell, and then also the cells that share a face, an edge or a vertex with it.
const rings: [Brick; 4] = [0x0000_0020_0000, 0x0020_0272_0020, 0x0272_0777_0272, 0x0777_0777_0777]

// Some layers that are side by side: their cells on each axis, and their ends in fixed point.
data Run { cells: [Brick; 3], low: F32, high: F32 }

// `low` and `high` are in fixed point, from the first cell's first corner.
pub data Solid { cells: Brick, low: [F32; 3], high: [F32; 3] }

// runs[layer][gaps] is the run around a layer, given a bit for each of the three that has a gap.
const runs = list_runs()

fn list_runs() -> [[Run; 8]; 4] {
  var all = [[Run { cells: [0; 3], low: 0, high: 0 }; 8]; 4]
  for layer in 0..3 {
    for gaps in 0..8 {
      var first = layer, last = layer
      while first > 0 and (gaps >> (first - 1)) & 1 == 0 { first -= 1 }
      while last < 2 and (gaps >> (last + 1)) & 1 == 0 { last += 1 }
      all[layer][gaps] = Run {
        cells: [
          brick.layers(0, first, last),
          brick.layers(1, first, last),
          brick.layers(2, first, last),
        ],
        low: F32(first * one),
        high: F32((last + 1) * one),
      }
    }
  }

  all
}

// The cell to grow the next block from. Starting from the nearest cells gives a floor and a wall a
// block each, and each block takes in the hidden cells where they meet.
pub inline fn next_seed(uncovered: Brick) -> Bit {
  ring =
    Int(uncovered & rings[0] == 0) + Int(uncovered & rings[1] == 0) + Int(uncovered & rings[2] == 0)
  (uncovered & rings[ring]).trailing_zeros()
}

// Grows a block from a cell along x, then y and then z, for as long as it stays solid.
pub inline fn grow(seed: Bit, filled: Brick) -> Solid {
  x = runs[seed & 3][Int((~filled >> (seed & 60)) & 7)]

  // A row or a plane with any gap carries into the bit after it, and those bits are then gathered.
  in_x = ~filled & x.cells[0]
  rows = (((in_x >> (seed & 48)) & 0x777) + 0x777) & 0x888
  y = runs[(seed >> 2) & 3][Int(((rows * 0x49) >> 9) & 7)]

  planes = ((in_x & y.cells[1] & rings[3]) + 0x0fff_0fff_0fff) & 0x1000_1000_1000
  z = runs[seed >> 4][Int(((planes >> 12) | (planes >> 27) | (planes >> 42)) & 7)]
  Solid {
    cells: x.cells[0] & y.cells[1] & z.cells[2],
    low: [x.low, y.low, z.low],
    high: [x.high, y.high, z.high],
  }
}
