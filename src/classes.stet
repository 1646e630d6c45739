// Classifies a whole tile's cells at once, with word-wide neighbor masks.

import ./brick { Bit, Brick, has }
import ./grid { Grid }
import ./window { Tile, Window }

// A cell is exposed on an axis if it lacks a neighbor on either side along that axis. A corner is
// exposed on three axes, an edge on two, a face on one and an interior cell on none.
pub type Class = interior | face | edge | corner

// The two binary digits of the number of axes on which each cell is exposed. So `sharp` has the
// corners and edges, and `odd` has the corners and faces.
pub data Classes { sharp: Tile = 0, odd: Tile = 0 }

// Classifies a tile, given those below and above it. The answers for its rim mean nothing, since
// those cells have neighbors in other tiles.
pub inline fn classify(below: Tile, filled: Tile, above: Tile) -> Classes {
  claim every bit: Bit {
    if not has(filled, bit) {
      not has(result.sharp, bit) and not has(result.odd, bit)
    } else if 1 <= bit % 8 <= 6 and 1 <= bit / 8 <= 6 {
      2 * Int(has(result.sharp, bit)) + Int(has(result.odd, bit))
        == exposed_axes(below, filled, above, bit)
    } else {
      true
    }
  }

  add_up(
    filled & ~((filled <<% 1) & (filled >> 1)),
    filled & ~(below & above),
    filled & ~((filled <<% 8) & (filled >> 8)),
  )
}

// The corners and edges of a window. The answers for its outermost cells mean nothing.
inline fn sharp_cells(filled: Window) -> Window {
  claim every x in 1..7, y in 1..7, z in 1..7 {
    window.is_set(result, x, y, z)
      == (window.is_set(filled, x, y, z)
        and exposed_axes(filled[y - 1], filled[y], filled[y + 1], x + 8 * z) >= 2)
  }

  var sharp = [Tile(0); 8]
  for y in 0..8 {
    sharp[y] = classify(filled[(y + 7) % 8], filled[y], filled[(y + 1) % 8]).sharp
  }

  sharp
}

// The corners and edges of the brick that begins at 1, 1, 1 of a window.
pub inline fn sharp_in_brick(around: Window) -> Brick {
  claim every cells: Grid, x: Int, y: Int, z: Int {
    if cells.is_seen_in(around, x - 1, y - 1, z - 1) {
      every bit in 0..64 {
        has_bit(result, bit) == is_sharp(cells, x + (bit & 3), y + ((bit >> 2) & 3), z + (bit >> 4))
      }
    }
  }

  window.inner_brick(sharp_cells(around))
}

// Whether a cell of a grid is a corner or an edge.
pub spec fn is_sharp(cells: Grid, x: Int, y: Int, z: Int) -> Bool {
  cells.holds(x, y, z)
    and Int(cells.holds(x - 1, y, z) and cells.holds(x + 1, y, z))
        + Int(cells.holds(x, y - 1, z) and cells.holds(x, y + 1, z))
        + Int(cells.holds(x, y, z - 1) and cells.holds(x, y, z + 1))
      <= 1
}

// The class of a filled cell.
pub fn Classes.at(self, bit: Bit) -> Class { class_from(has(@sharp, bit), has(@odd, bit)) }

table class_from(has_sharp_bit: Bool, has_odd_bit: Bool) -> Class {
  false | false => :interior
  false | true  => :face
  true  | false => :edge
  true  | true  => :corner
}

// Adds three bits for each of the 64 cells.
inline fn add_up(x: Tile, y: Tile, z: Tile) -> Classes {
  claim every bit in 0..64 {
    2 * Int(has(result.sharp, bit)) + Int(has(result.odd, bit))
      == Int(has(x, bit)) + Int(has(y, bit)) + Int(has(z, bit))
  } by bits

  Classes { sharp: (x & y) | (x & z) | (y & z), odd: x ^ y ^ z }
}

// The rule that classify has to follow, a cell at a time.
spec fn exposed_axes(below: Tile, filled: Tile, above: Tile, bit: Int) -> Int {
  Int(not (is_set(filled, bit - 1) and is_set(filled, bit + 1)))
    + Int(not (is_set(below, bit) and is_set(above, bit)))
    + Int(not (is_set(filled, bit - 8) and is_set(filled, bit + 8)))
}

spec fn is_set(tile: Tile, bit: Int) -> Bool { 0 <= bit < 64 and (tile >> bit) & 1 == 1 }
