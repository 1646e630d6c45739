// Finds how far the unbroken rows of cells through a cell reach.

import ./full_tiles { FullTiles, LevelAxis }
import ./grid { ColumnNumber, Coordinate, Grid, Side }
import ./window { Tile, first_file }

// Some cells that make a box.
pub data Block { low: [u16; 3], size: [u16; 3] }

// The 32 cells of a row that are around a cell are read at once, which is all of most bodies' rows.
const piece = 32

// The block that reaches as far as the unbroken rows through a filled cell do, along each axis. For
// a body that's a box, that's the whole body.
pub inline fn span(cells: Grid, full: FullTiles, size: [Side; 3], cell: [Coordinate; 3]) -> Block {
  y = upright_ends(cells, size, cell)
  is_in_flat =
    full.is_kept() and cells.tile(cell[0] >> 3, cell[1], cell[2] >> 3) == Tile.max_value()
  x = level_ends(cells, full, size, cell, 0, is_in_flat)
  z = level_ends(cells, full, size, cell, 2, is_in_flat)
  Block {
    low: [u16(x.0), u16(y.0), u16(z.0)],
    size: [u16(x.1 - x.0), u16(y.1 - y.0), u16(z.1 - z.0)],
  }
}

inline fn upright_ends(cells: Grid, size: [Side; 3], cell: [Coordinate; 3]) -> (Int, Int) {
  [x, y, z] = cell
  var below = y & -piece, above = below + piece
  var (low, high) = ends_in(cells.row_along_y(x, below, z), below, y)
  if size[1] > piece {
    while low == below and low > 0 {
      below -= piece
      low = below + (~cells.row_along_y(x, below, z)).bit_width()
    }

    while high == above and high < size[1] {
      high += (~cells.row_along_y(x, above, z)).trailing_zeros()
      above += piece
    }
  }

  (low, high)
}

// The ends of a row along x or z. In a full tile of a wide body, it's likely to be long.
inline fn level_ends(
  cells: Grid,
  full: FullTiles,
  size: [Side; 3],
  cell: [Coordinate; 3],
  axis: LevelAxis,
  is_in_flat: Bool,
) -> (Int, Int) {
  [x, y, z] = cell
  var first = cell[axis] & -8, end = first + 8
  var low = first, high = end
  if not is_in_flat {
    first = max(min(cell[axis] - 12, size[axis] + 7 - piece), 0) & -8
    end = first + piece
    row = if axis == 0 { cells.row_along_x(first, y, z) } else { cells.row_along_z(x, y, first) }
    (low, high) = ends_in(row, first, cell[axis])
    if size[axis] <= piece { return (low, high) }
  }

  if (low == first) & (low > 0) {
    low = far_low(cells, full, size, cell, axis, (first >> 3) - 1)
  }

  if (high == end) & (high < size[axis]) {
    high = far_high(cells, full, size, cell, axis, end >> 3)
  }

  (low, high)
}

// The ends of the run around a cell, in a piece of a row that begins at `first`.
inline fn ends_in(row: u32, first: Int, cell: Int) -> (Int, Int) {
  (gaps, before) = (~u64(row), (u64(1) << (cell - first)) - 1)
  (first + (gaps & before).bit_width(), cell + (gaps >> (cell - first)).trailing_zeros())
}

// These two follow a row on from one of its groups of eight. The border ensures that there's a gap.
inline fn far_low(
  cells: Grid,
  full: FullTiles,
  size: [Side; 3],
  cell: [Coordinate; 3],
  axis: LevelAxis,
  from: Int,
) -> Int {
  var group = from
  loop {
    (x, z) = column_in_row(cell, axis, group)
    group -= full.count_back(size, axis, x, cell[1], z)
    gaps = eight_cells(cells, cell, axis, group) ^ 0xff
    if gaps != 0 { return 8 * group + gaps.bit_width() }
    group -= 1
  }
}

inline fn far_high(
  cells: Grid,
  full: FullTiles,
  size: [Side; 3],
  cell: [Coordinate; 3],
  axis: LevelAxis,
  from: Int,
) -> Int {
  var group = from
  loop {
    (x, z) = column_in_row(cell, axis, group)
    group += full.count_on(size, axis, x, cell[1], z)
    gaps = eight_cells(cells, cell, axis, group) ^ 0xff
    if gaps != 0 { return 8 * group + gaps.trailing_zeros() }
    group += 1
  }
}

inline fn column_in_row(cell: [Coordinate; 3], axis: LevelAxis, group: Int) -> (Int, Int) {
  if axis == 0 { (group, cell[2] >> 3) } else { (cell[0] >> 3, group) }
}

// One group of eight cells, in the row along x or z through a cell.
inline fn eight_cells(
  cells: Grid,
  cell: [Coordinate; 3],
  axis: LevelAxis,
  group: ColumnNumber,
) -> u64 {
  [x, y, z] = cell
  if axis == 0 {
    return (cells.tile(group, y, z >> 3) >> (8 * (z & 7))) & 0xff
  }

  // The product gathers the lowest bit of each byte in its top byte.
  (((cells.tile(x >> 3, y, group) >> (x & 7)) & first_file) *% 0x0102_0408_1020_4080) >> 56
}
