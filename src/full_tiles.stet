// A bit for each tile that has all of its cells, so that a row across flat ground can pass 64 tiles
// at a step.

import ./brick
import ./grid { ColumnNumber, Coordinate, Grid, Side }
import ./window { Tile }

// A body that's no wider than this has no long rows, and keeps no bits.
const narrow = 128

// Each level has its bits twice: in rows along x, and then in rows along z.
pub type FullTiles { words: List<u64> }

// A row goes along x or z.
pub type LevelAxis = Int where it == 0 or it == 2

spec fn is_narrow(size: [Side; 3]) -> Bool {
  max(size[0], size[2]) <= narrow or min(size[0], size[2]) < 8
}

pub spec fn FullTiles.is_sized(self, size: [Side; 3]) -> Bool {
  @words.size == if is_narrow(size) { 0 } else { bit_count(size) / 64 + 1 }
}

// Whether every tile's two bits say whether it's full now.
pub spec fn FullTiles.is_fresh(self, cells: Grid, size: [Side; 3]) -> Bool {
  @is_sized(size)
    and (is_narrow(size) or every axis: LevelAxis, x: ColumnNumber, y: Coordinate, z: ColumnNumber {
      if has_place(size, axis, x, y, z) { @is_fresh_at(cells, size, axis, x, y, z) }
    })
}

spec fn FullTiles.is_fresh_at(
  self,
  cells: Grid,
  size: [Side; 3],
  axis: LevelAxis,
  x: ColumnNumber,
  y: Coordinate,
  z: ColumnNumber,
) -> Bool {
  @has(slot(size, axis, x, y, z)) == (cells.level(x, y, z) == Tile.max_value())
}

spec fn FullTiles.has(self, at: Int) -> Bool { has_bit(@words.get(at >> 6) else 0, at & 63) }

spec fn has_tile(size: [Side; 3], x: Int, y: Int, z: Int) -> Bool {
  0 <= x < (size[0] + 7) >> 3 and 0 <= y < size[1] and 0 <= z < (size[2] + 7) >> 3
}

// Whether a tile is in the grid, or in the border at either end of a row.
spec fn has_place(size: [Side; 3], axis: LevelAxis, x: Int, y: Int, z: Int) -> Bool {
  if axis == 0 {
    -1 <= x <= (size[0] + 7) >> 3 and has_tile(size, 0, y, z)
  } else {
    -1 <= z <= (size[2] + 7) >> 3 and has_tile(size, x, y, 0)
  }
}

spec fn bit_count(size: [Side; 3]) -> Int {
  2 * size[1] * ((size[2] + 15) >> 3) * ((size[0] + 15) >> 3)
}

spec fn slot(size: [Side; 3], axis: LevelAxis, x: Int, y: Int, z: Int) -> Int {
  opaque
  (width, depth) = ((size[0] + 15) >> 3, (size[2] + 15) >> 3)
  if axis == 0 {
    2 * y * (width * depth) + (z * width + x + 1)
  } else {
    (2 * y + 1) * (width * depth) + (x * depth + z + 1)
  }
}

// Where a tile's bit is among the rows along x or z. A bit that's never set comes before each row.
inline fn place(
  size: [Side; 3],
  axis: LevelAxis,
  x: ColumnNumber,
  y: Coordinate,
  z: ColumnNumber,
) -> Int {
  claim result == slot(size, axis, x, y, z)
  claim if has_place(size, axis, x, y, z) { 0 <= result < bit_count(size) }

  (width, depth) = ((size[0] + 15) >> 3, (size[2] + 15) >> 3)

  if axis == 0 {
    (2 * y * depth + z) * width + x + 1
  } else {
    ((2 * y + 1) * width + x) * depth + z + 1
  }
}

proof fn slots_differ(
  size: [Side; 3],
  axis: LevelAxis,
  x: Int,
  y: Int,
  z: Int,
  other: LevelAxis,
  i: Int,
  j: Int,
  k: Int,
) {
  require has_tile(size, x, y, z), has_place(size, other, i, j, k)
  claim if slot(size, axis, x, y, z) == slot(size, other, i, j, k) {
    axis == other and x == i and y == j and z == k
  }

  (width, depth) = ((size[0] + 15) >> 3, (size[2] + 15) >> 3)
  own = if axis == 0 { z * width + x + 1 } else { x * depth + z + 1 }
  theirs = if other == 0 { k * width + i + 1 } else { i * depth + k + 1 }
  prove 0 <= own < width * depth
  prove 0 <= theirs < width * depth
}

pub fn FullTiles.new(cells: Grid, size: [Side; 3]) -> FullTiles {
  proved require cells.fits(size)
  claim result.is_fresh(cells, size)

  if max(size[0], size[2]) <= narrow or min(size[0], size[2]) < 8 { return FullTiles { words: [] } }

  (width, depth) = (size[0].ceil_div(8), size[2].ceil_div(8))
  var full = FullTiles {
    words: List.filled(2 * size[1] * (depth + 1) * (width + 1) / 64 + 1, u64(0)),
  }

  for z in 0..depth {
    invariant full.is_sized(size)

    for x in 0..width {
      for y in 0..cells.height(x, z) {
        invariant every axis: LevelAxis, i: ColumnNumber, j: Coordinate, k: ColumnNumber {
          if has_place(size, axis, i, j, k)
              and (k < z
                or (k == z and (i < x or (i == x and j < y)))
                or cells.level(i, j, k) == 0) {
            full.is_fresh_at(cells, size, axis, i, j, k)
          }
        }

        full.update(cells, size, x, y, z)
      }
    }
  }

  full
}

// Brings one tile's bits up to date.
pub inline fn FullTiles.update(
  edit self,
  cells: Grid,
  size: [Side; 3],
  x: ColumnNumber,
  y: Coordinate,
  z: ColumnNumber,
) {
  proved require @is_sized(size), cells.is_sized(size[0], size[1], size[2]), has_tile(size, x, y, z)
  claim @is_sized(size)
  claim is_narrow(size) or every axis: LevelAxis, i: ColumnNumber, j: Coordinate, k: ColumnNumber {
    if has_place(size, axis, i, j, k) {
      @has(slot(size, axis, i, j, k))
        == if i == x and j == y and k == z {
          cells.level(x, y, z) == Tile.max_value()
        } else {
          (old self).has(slot(size, axis, i, j, k))
        }
    }
  }

  if @words.is_empty() { return }
  prove every axis: LevelAxis, i: ColumnNumber, j: Coordinate, k: ColumnNumber {
    if has_place(size, axis, i, j, k) {
      (slot(size, axis, i, j, k) == slot(size, 0, x, y, z)
          or slot(size, axis, i, j, k) == slot(size, 2, x, y, z))
        == (i == x and j == y and k == z)
    }
  } by {
    // The tile has a bit for each level axis, and shares neither with another tile.
    slots_differ(size, 0, x, y, z, axis, i, j, k)
    slots_differ(size, 2, x, y, z, axis, i, j, k)
  }

  is_full = cells.tile(x, y, z) == Tile.max_value()
  @put(place(size, 0, x, y, z), is_full)
  @put(place(size, 2, x, y, z), is_full)
}

inline fn FullTiles.put(edit self, at: Int, is_full: Bool) {
  proved require 0 <= at >> 6 < @words.size
  claim @words.size == old @words.size
  claim every other in -64..64 * @words.size {
    @has(other) == if other == at { is_full } else { (old self).has(other) }
  }

  @words[at >> 6] = brick.with_bit(@words[at >> 6], at & 63, is_full)
}

pub inline fn FullTiles.is_kept(self) -> Bool { not @words.is_empty() }

// These two count the full tiles of a row, from one back or from one on. They may stop short.
pub inline fn FullTiles.count_back(
  self,
  cells: ProofOnly<Grid>,
  size: [Side; 3],
  axis: LevelAxis,
  x: ColumnNumber,
  y: Coordinate,
  z: ColumnNumber,
) -> Int {
  proved require @is_fresh(cells, size), cells.fits(size), has_place(size, axis, x, y, z)
  claim 0 <= result <= (if axis == 0 { x } else { z }) + 1
  claim every n in 0..result { is_full_after(cells, axis, x, y, z, -n) }

  if @words.is_empty() { return 0 }
  at = place(size, axis, x, y, z)
  count = brick.ones_down_from(@words[at >> 6], at & 63)
  prove every n in 0..count {
    if n <= (if axis == 0 { x } else { z }) + 1 { is_full_after(cells, axis, x, y, z, -n) }
  } by {
    steps_along(self, cells, size, axis, x, y, z, -n)
  }

  prove not is_full_after(cells, axis, x, y, z, -((if axis == 0 { x } else { z }) + 1))
  count
}

pub inline fn FullTiles.count_on(
  self,
  cells: ProofOnly<Grid>,
  size: [Side; 3],
  axis: LevelAxis,
  x: ColumnNumber,
  y: Coordinate,
  z: ColumnNumber,
) -> Int {
  proved require @is_fresh(cells, size), cells.fits(size), has_place(size, axis, x, y, z)
  spec left = ((size[axis] + 7) >> 3) - if axis == 0 { x } else { z }
  claim 0 <= result <= left
  claim every n in 0..result { is_full_after(cells, axis, x, y, z, n) }

  if @words.is_empty() { return 0 }
  at = place(size, axis, x, y, z)
  count = brick.ones_up_from(@words[at >> 6], at & 63)
  prove every n in 0..count {
    if n <= left { is_full_after(cells, axis, x, y, z, n) }
  } by {
    steps_along(self, cells, size, axis, x, y, z, n)
  }

  prove not is_full_after(cells, axis, x, y, z, left)
  count
}

// Whether the tile that's some steps along a row is full.
pub spec fn is_full_after(
  cells: Grid,
  axis: LevelAxis,
  x: Int,
  y: Int,
  z: Int,
  steps: Int,
) -> Bool {
  (if axis == 0 { cells.level(x + steps, y, z) } else { cells.level(x, y, z + steps) })
    == Tile.max_value()
}

proof fn steps_along(
  full: FullTiles,
  cells: Grid,
  size: [Side; 3],
  axis: LevelAxis,
  x: ColumnNumber,
  y: Coordinate,
  z: ColumnNumber,
  steps: Int,
) {
  require full.is_fresh(cells, size), not is_narrow(size)
  require if axis == 0 {
    has_place(size, 0, x + steps, y, z)
  } else {
    has_place(size, 2, x, y, z + steps)
  }

  claim full.has(slot(size, axis, x, y, z) + steps) == is_full_after(cells, axis, x, y, z, steps)

  (i, k) = if axis == 0 { (x + steps, z) } else { (x, z + steps) }
  unfold slot(size, axis, i, y, k)
}
