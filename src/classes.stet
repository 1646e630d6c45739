// Classifies a whole tile's cells at once, with word-wide neighbor masks.

import ./brick { Bit, has }
import ./window { Tile, Window }

// A cell is exposed on an axis if it lacks a neighbor on either side along that axis. A corner is
// exposed on three axes, an edge on two, a face on one and an interior cell on none.
pub type Class = interior | face | edge | corner

// The two binary digits of the number of axes on which each cell is exposed. So `sharp` has the
// corners and edges, and `odd` has the corners and faces.
pub data Classes { sharp: Tile = 0, odd: Tile = 0 }

// Classifies a tile, given those below and above it. The answers for its rim mean nothing, since
// those cells have neighbors in other tiles.
pub inline fn classify(below: Tile, filled: Tile, above: Tile) -> Classes {
  claim every bit: Bit {
    if not has(filled, bit) {
      not has(result.sharp, bit) and not has(result.odd, bit)
    } else if 1 <= bit % 8 <= 6 and 1 <= bit / 8 <= 6 {
      2 * Int(has(result.sharp, bit)) + Int(has(result.odd, bit))
        == exposed_axes(below, filled, above, bit)
    } else {
      true
    }
  }

  add_up(
    filled & ~((filled <<% 1) & (filled >> 1)),
    filled & ~(below & above),
    filled & ~((filled <<% 8) & (filled >> 8)),
  )
}

// The corners and edges of a window. The answers for its outermost cells mean nothing.
pub inline fn sharp_cells(filled: Window) -> Window {
  var sharp = [Tile(0); 8]
  for y in 0..8 {
    sharp[y] = classify(filled[(y + 7) % 8], filled[y], filled[(y + 1) % 8]).sharp
  }

  sharp
}

// The class of a filled cell.
pub fn Classes.at(self, bit: Bit) -> Class { class_from(has(@sharp, bit), has(@odd, bit)) }

table class_from(is_sharp: Bool, is_odd: Bool) -> Class {
  false | false => :interior
  false | true  => :face
  true  | false => :edge
  true  | true  => :corner
}

// Adds three bits for each of the 64 cells.
inline fn add_up(x: Tile, y: Tile, z: Tile) -> Classes {
  claim every bit in 0..64 {
    2 * Int(has(result.sharp, bit)) + Int(has(result.odd, bit))
      == Int(has(x, bit)) + Int(has(y, bit)) + Int(has(z, bit))
  } by bits

  Classes { sharp: (x & y) | (x & z) | (y & z), odd: x ^ y ^ z }
}

// The rule that classify has to follow, a cell at a time.
spec fn exposed_axes(below: Tile, filled: Tile, above: Tile, bit: Int) -> Int {
  Int(not (is_set(filled, bit - 1) and is_set(filled, bit + 1)))
    + Int(not (is_set(below, bit) and is_set(above, bit)))
    + Int(not (is_set(filled, bit - 8) and is_set(filled, bit + 8)))
}

spec fn is_set(tile: Tile, bit: Int) -> Bool { 0 <= bit < 64 and (tile >> bit) & 1 == 1 }
