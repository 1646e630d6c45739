// Covers the filled cells among 3 by 3 by 3 with a few solid blocks, since a seam between two cells
// isn't a surface. The cells are in the first three layers of a brick.

import ./brick { Axis, Bit, Brick }
import ./fixed { one }

pub const middle = 1 + 4 + 16

// The middle cell, and then also the cells that share a face, an edge or a vertex with it.
const rings: [Brick; 4] = [0x0000_0020_0000, 0x0020_0272_0020, 0x0272_0777_0272, 0x0777_0777_0777]

pub type End = i32 where 0 <= it <= 4 * one

// A block of cells, and the first and last of them.
pub data Solid { cells: Brick, first: Bit, last: Bit }

// A block's ends on an axis, in fixed point.
pub inline fn Solid.low(self, axis: Axis) -> End {
  claim result == brick.cell_of(@first)[axis] * one

  ends[@first][axis]
}

pub inline fn Solid.high(self, axis: Axis) -> End {
  claim result == (brick.cell_of(@last)[axis] + 1) * one

  ends[@last][4 + axis]
}

const ends = list_ends()

fn list_ends() -> [[End; 8]; 64] {
  var all = [[End(0); 8]; 64]
  for bit in 0..64 {
    for axis, layer in brick.cell_of(bit) {
      (all[bit][axis], all[bit][4 + axis]) = (i32(layer * one), i32((layer + 1) * one))
    }
  }

  all
}

// For each cell, those that aren't before it on any axis, and those that aren't after it.
const octants = list_octants()

fn list_octants() -> [[Brick; 64]; 2] {
  var all = [[Brick.max_value(); 64]; 2]
  for bit in 0..64 {
    for axis, layer in brick.cell_of(bit) {
      all[0][bit] &= brick.layers(axis, layer, 3)
      all[1][bit] &= brick.layers(axis, 0, layer)
    }
  }

  all
}

// runs[axis][8 * layer + gaps] has the unbroken layers around one, given a bit for each of the
// three that has a gap.
const runs = list_runs()

fn list_runs() -> [[Brick; 32]; 3] {
  var all = [[Brick(0); 32]; 3]
  for layer in 0..3 {
    for gaps in 0..8 {
      var first = layer, last = layer
      while first > 0 and (gaps >> (first - 1)) & 1 == 0 { first -= 1 }
      while last < 2 and (gaps >> (last + 1)) & 1 == 0 { last += 1 }
      for axis in 0..3 {
        all[axis][8 * layer + gaps] = brick.layers(axis, first, last)
      }
    }
  }

  all
}

// Whether some cells are all in the first three layers.
pub spec fn is_in_reach(cells: Brick) -> Bool { cells & ~0x0777_0777_0777 == 0 }

pub proof fn three_layers_are_in_reach(cells: Brick) {
  claim is_in_reach(cells) == every bit in 0..64 {
    if has_bit(cells, bit) { bit & 3 < 3 and (bit >> 2) & 3 < 3 and bit >> 4 < 3 }
  } by bits
}

// Whether a cell is between a block's first and last on every axis.
pub spec fn Solid.has(self, bit: Bit) -> Bool {
  @first & 3 <= bit & 3 <= @last & 3
    and (@first >> 2) & 3 <= (bit >> 2) & 3 <= (@last >> 2) & 3
    and @first >> 4 <= bit >> 4 <= @last >> 4
}

// The cell to grow the next block from. Starting from the nearest cells gives a floor and a wall a
// block each, and each block takes in the hidden cells where they meet.
pub inline fn next_seed(uncovered: Brick) -> Bit {
  proved require uncovered != 0, is_in_reach(uncovered)
  claim has_bit(uncovered, result)

  ring =
    Int(uncovered & rings[0] == 0) + Int(uncovered & rings[1] == 0) + Int(uncovered & rings[2] == 0)
  (uncovered & rings[ring]).trailing_zeros()
}

// Grows a block from a cell along x, then y and then z, for as long as it stays solid.
pub inline fn grow(seed: Bit, filled: Brick) -> Solid {
  proved require has_bit(filled, seed), is_in_reach(filled)
  claim has_bit(result.cells, seed) and result.has(seed)
  claim every n in brick.cell_of(result.last) { n < 3 }
  claim every bit in 0..64 {
    if result.has(bit) { has_bit(filled, bit) }
  }

  // Beside a flat surface, all the cells make one block.
  whole = Solid.of(filled)
  if octants[0][whole.first] & octants[1][whole.last] == filled { return whole }

  x = runs[0][8 * (seed & 3) + Int((~filled >> (seed & 60)) & 7)]

  // A row or a plane with any gap carries into the bit after it, and those bits are then gathered.
  rows = ((((~filled & x) >> (seed & 48)) & 0x777) + 0x777) & 0x888
  y = runs[1][2 * (seed & 12) + Int(((rows * 0x49) >> 9) & 7)]

  planes = ((~filled & x & rings[3] & y) + 0x0fff_0fff_0fff) & 0x1000_1000_1000
  z = runs[2][8 * (seed >> 4) + Int((planes *% 0x0002_0004_0008_0000) >> 61)]
  Solid.of(x & y & z)
}

inline fn Solid.of(cells: Brick) -> Solid {
  proved require cells != 0

  Solid { cells, first: cells.trailing_zeros(), last: cells.bit_width() - 1 }
}
