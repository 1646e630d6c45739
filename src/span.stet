// Finds how far the unbroken rows of cells through a cell reach.

import ./brick { Axis }
import ./full_tiles { FullTiles, LevelAxis, is_full_after }
import ./grid { ColumnNumber, Coordinate, Grid, Side, max_side }
import ./window { Offset, Tile, first_file }

// Some cells that make a box.
pub data Block { low: [Length; 3], size: [Length; 3] }

pub type Length = u16 where it <= max_side

// A block's three rows through one of its cells. Those of a span are filled, though the rest of it
// may not be.
pub inline fn Block.rows_through(self, cell: [Length; 3]) -> [Block; 3] {
  [x, y, z] = cell
  [
    Block { low: [@low[0], y, z], size: [@size[0], 1, 1] },
    Block { low: [x, @low[1], z], size: [1, @size[1], 1] },
    Block { low: [x, y, @low[2]], size: [1, 1, @size[2]] },
  ]
}

// The 32 cells of a row that are around a cell are read at once, which is all of most bodies' rows.
const piece = 32

// Whether the row through a cell is filled at some position on its axis.
spec fn is_filled_at(cells: Grid, cell: [Coordinate; 3], axis: Axis, at: Int) -> Bool {
  cells.holds(
    if axis == 0 { at } else { cell[0] },
    if axis == 1 { at } else { cell[1] },
    if axis == 2 { at } else { cell[2] },
  )
}

spec fn is_unbroken(cells: Grid, cell: [Coordinate; 3], axis: Axis, low: Int, high: Int) -> Bool {
  every at in low..high { is_filled_at(cells, cell, axis, at) }
}

// Whether the row through a cell is filled from `low` to just before `high`, and no further.
pub spec fn is_run(cells: Grid, cell: [Coordinate; 3], axis: Axis, low: Int, high: Int) -> Bool {
  0 <= low <= cell[axis] < high <= max_side
    and is_unbroken(cells, cell, axis, low, high)
    and not is_filled_at(cells, cell, axis, low - 1)
    and not is_filled_at(cells, cell, axis, high)
}

// The block that reaches as far as the unbroken rows through a filled cell do, along each axis. For
// a body that's a box, that's the whole body.
pub inline fn span(cells: Grid, full: FullTiles, size: [Side; 3], cell: [Coordinate; 3]) -> Block {
  proved require cells.fits(size),
    full.is_fresh(cells, size),
    cells.holds(cell[0], cell[1], cell[2])
  claim every axis in 0..3 {
    is_run(cells, cell, axis, result.low[axis], result.low[axis] + result.size[axis])
  }

  y = upright_ends(cells, size, cell)
  is_in_flat =
    full.is_kept() and cells.tile(cell[0] >> 3, cell[1], cell[2] >> 3) == Tile.max_value()
  x = level_ends(cells, full, size, cell, 0, is_in_flat)
  z = level_ends(cells, full, size, cell, 2, is_in_flat)
  Block {
    low: [u16(x.0), u16(y.0), u16(z.0)],
    size: [u16(x.1 - x.0), u16(y.1 - y.0), u16(z.1 - z.0)],
  }
}

inline fn upright_ends(cells: Grid, size: [Side; 3], cell: [Coordinate; 3]) -> (Int, Int) {
  proved require cells.fits(size), cells.holds(cell[0], cell[1], cell[2])
  claim is_run(cells, cell, 1, result.0, result.1)

  [x, y, z] = cell
  var below = y & -piece, above = below + piece
  var (low, high) = ends_in(cells.row_along_y(x, below, z), below, y)
  if size[1] > piece {
    while low == below and low > 0 {
      invariant below % piece == 0
        and 0 <= below <= low <= y
        and is_unbroken(cells, cell, 1, low, high)
      invariant low == below or not cells.holds(x, low - 1, z)
      decreases below

      below -= piece
      low = below + gaps_end(cells.row_along_y(x, below, z))
    }

    while high == above and high < size[1] {
      invariant above % piece == 0
        and y < high <= above <= max_side
        and is_unbroken(cells, cell, 1, low, high)
      invariant high == above or not cells.holds(x, high, z)
      decreases max_side - above

      high += brick.ones_up_from(cells.row_along_y(x, above, z), 0)
      above += piece
    }
  }

  (low, high)
}

// Where the last gap in a piece of a row ends.
inline fn gaps_end(row: u32) -> Int {
  claim 0 <= result <= piece and not has_bit(row, result - 1)
  claim every k in 0..32 { k < result or has_bit(row, k) } by bits

  (~row).bit_width()
}

// The ends of a row along x or z. In a full tile of a wide body, it's likely to be long.
inline fn level_ends(
  cells: Grid,
  full: FullTiles,
  size: [Side; 3],
  cell: [Coordinate; 3],
  axis: LevelAxis,
  is_in_flat: Bool,
) -> (Int, Int) {
  proved require cells.fits(size),
    full.is_fresh(cells, size),
    cells.holds(cell[0], cell[1], cell[2])
  proved require not is_in_flat
    or cells.level(cell[0] >> 3, cell[1], cell[2] >> 3) == Tile.max_value()
  claim is_run(cells, cell, axis, result.0, result.1)

  [x, y, z] = cell
  var first = cell[axis] & -8, end = first + 8
  var low = first, high = end
  if not is_in_flat {
    first = max(min(cell[axis] - 12, size[axis] + 7 - piece), 0) & -8
    end = first + piece
    row = if axis == 0 { cells.row_along_x(first, y, z) } else { cells.row_along_z(x, y, first) }
    prove every at in first..end {
      if at <= size[axis] {
        has_bit(row, at - first) == is_filled_at(cells, cell, axis, at)
      }
    }

    prove not is_filled_at(cells, cell, axis, size[axis])
    (low, high) = ends_in(row, first, cell[axis])
    prove high <= size[axis] and is_unbroken(cells, cell, axis, low, high)
    if size[axis] <= piece { return (low, high) }
  } else {
    prove is_unbroken(cells, cell, axis, low, high)
  }

  prove first % 8 == 0
    and end % 8 == 0
    and 0 <= first <= low <= cell[axis] < high <= min(end, size[axis])
  prove is_unbroken(cells, cell, axis, low, high)
  prove low == first or not is_filled_at(cells, cell, axis, low - 1)
  if (low == first) & (low > 0) {
    low = far_low(cells, full, size, cell, axis, (first >> 3) - 1)
  }

  if (high == end) & (high < size[axis]) {
    high = far_high(cells, full, size, cell, axis, end >> 3)
  }

  (low, high)
}

// The ends of the run around a cell, in a piece of a row that begins at `first`.
inline fn ends_in(row: u32, first: Coordinate, cell: Coordinate) -> (Int, Int) {
  proved require first <= cell < first + piece, has_bit(row, cell - first)
  claim first <= result.0 <= cell < result.1 <= first + piece
  claim every at in result.0..result.1 { has_bit(row, at - first) }
  claim not has_bit(row, result.0 - first - 1) and not has_bit(row, result.1 - first)

  (cell + 1 - brick.ones_down_from(row, cell - first), cell + brick.ones_up_from(row, cell - first))
}

// These two follow a row on from one of its groups of eight. The border ensures that there's a gap.
inline fn far_low(
  cells: Grid,
  full: FullTiles,
  size: [Side; 3],
  cell: [Coordinate; 3],
  axis: LevelAxis,
  from: ColumnNumber,
) -> Int {
  proved require cells.fits(size),
    full.is_fresh(cells, size),
    cells.holds(cell[0], cell[1], cell[2]),
    8 * from < size[axis]
  claim 0 <= result <= 8 * from + 8 and is_unbroken(cells, cell, axis, result, 8 * from + 8)
  claim not is_filled_at(cells, cell, axis, result - 1)

  var group = from
  loop {
    invariant -1 <= group <= from and is_unbroken(cells, cell, axis, 8 * group + 8, 8 * from + 8)
    decreases group + 1

    (x, z) = column_in_row(cell, axis, group)
    passed = full.count_back(proof_only(cells), size, axis, x, cell[1], z)
    prove every at in 8 * (group - passed) + 8..8 * group + 8 {
      is_filled_at(cells, cell, axis, at)
    } by {
      prove is_full_after(cells, axis, x, cell[1], z, -(group - (at >> 3)))
    }

    group -= passed
    eight = eight_cells(cells, cell, axis, group)
    filled = brick.ones_down_from(eight, 7)
    prove not is_filled_at(cells, cell, axis, -1)
    if filled < 8 { return 8 * group + 8 - filled }
    group -= 1
  }
}

inline fn far_high(
  cells: Grid,
  full: FullTiles,
  size: [Side; 3],
  cell: [Coordinate; 3],
  axis: LevelAxis,
  from: ColumnNumber,
) -> Int {
  proved require cells.fits(size),
    full.is_fresh(cells, size),
    cells.holds(cell[0], cell[1], cell[2]),
    0 <= 8 * from < size[axis]
  claim 8 * from <= result <= max_side and is_unbroken(cells, cell, axis, 8 * from, result)
  claim not is_filled_at(cells, cell, axis, result)

  var group = from
  loop {
    invariant from <= group <= (size[axis] + 7) >> 3
      and is_unbroken(cells, cell, axis, 8 * from, 8 * group)
    decreases max_side - group

    (x, z) = column_in_row(cell, axis, group)
    passed = full.count_on(proof_only(cells), size, axis, x, cell[1], z)
    prove every at in 8 * group..8 * (group + passed) { is_filled_at(cells, cell, axis, at) } by {
      prove is_full_after(cells, axis, x, cell[1], z, (at >> 3) - group)
    }

    group += passed
    eight = eight_cells(cells, cell, axis, group)
    filled = brick.ones_up_from(eight, 0)
    prove if filled > 0 {
      is_filled_at(cells, cell, axis, 8 * group) and 8 * group < size[axis]
    }

    if filled < 8 { return 8 * group + filled }
    group += 1
  }
}

inline fn column_in_row(cell: [Coordinate; 3], axis: LevelAxis, group: Int) -> (Int, Int) {
  if axis == 0 { (group, cell[2] >> 3) } else { (cell[0] >> 3, group) }
}

// One group of eight cells, in the row along x or z through a cell.
inline fn eight_cells(
  cells: Grid,
  cell: [Coordinate; 3],
  axis: LevelAxis,
  group: ColumnNumber,
) -> u8 {
  proved require if axis == 0 {
    cells.reaches(group, cell[2] >> 3)
  } else {
    cells.reaches(cell[0] >> 3, group)
  }

  claim every at in 8 * group..8 * group + 8 {
    has_bit(result, at - 8 * group) == is_filled_at(cells, cell, axis, at)
  }

  [x, y, z] = cell
  if axis == 0 {
    rank(cells.tile(group, y, z >> 3), z & 7)
  } else {
    file(cells.tile(x >> 3, y, group), x & 7)
  }
}

// A tile's cells at one z.
inline fn rank(tile: Tile, z: Offset) -> u8 {
  claim every x in 0..8 { has_bit(result, x) == has_bit(tile, x + 8 * z) } by bits

  u8.wrap(tile >> (8 * z))
}

// A tile's cells at one x. The product gathers the lowest bit of each byte in its top byte.
inline fn file(tile: Tile, x: Offset) -> u8 {
  claim every z in 0..8 { has_bit(result, z) == has_bit(tile, x + 8 * z) } by bits

  u8((((tile >> x) & first_file) *% 0x0102_0408_1020_4080) >> 56)
}
