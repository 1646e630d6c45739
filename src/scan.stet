// Makes a grid by asking about each of its cells, a row of columns at a time.

import masks
import ./brick
import ./grid { Coordinate, Grid, Side, tile_in_row }
import ./window { Offset, Tile }

pub inline fn scan(size: [Side; 3], is_filled: fn([Int; 3]) -> Bool) -> Grid {
  claim result.is_sized(size[0], size[1], size[2])
  claim every x: Int, y: Int, z: Int { is_inside(size, x, y, z) or not result.holds(x, y, z) }
  claim every x: Int, y: Int, z: Int {
    if is_inside(size, x, y, z) { result.holds(x, y, z) == is_filled([x, y, z]) }
  }

  [width, height, depth] = size
  var cells = Grid.for_rows(size)
  var tiles = List.filled(width.ceil_div(8) * height, Tile(0))
  var answers = List.filled(width & ~31, u8(0))
  for row in 0..depth.ceil_div(8) {
    invariant cells.is_sized(width, height, depth)
    invariant tiles.size == ((width + 7) >> 3) * height and answers.size == width & ~31
    invariant every i: Int, j: Int, k: Int { k < row or cells.level(i, j, k) == 0 }
    invariant every x: Int, y: Int, z: Int { is_inside(size, x, y, z) or not cells.holds(x, y, z) }
    invariant every x: Int, y: Int, z: Int {
      if is_inside(size, x, y, z) and z < 8 * row { cells.holds(x, y, z) == is_filled([x, y, z]) }
    }

    scan_row(size, row, is_filled, edit answers, edit tiles)
    spec before = cells
    cells.add_row(row, tiles)
    prove every x: Int, y: Int, z: Int {
      cells.holds(x, y, z)
        == if z >> 3 == row { row_holds(tiles, height, x, y, z & 7) } else { before.holds(x, y, z) }
    }
  }

  cells.shrink_to_fit()
  cells
}

spec fn is_inside(size: [Side; 3], x: Int, y: Int, z: Int) -> Bool {
  0 <= x < size[0] and 0 <= y < size[1] and 0 <= z < size[2]
}

// Whether a row of columns has a cell. Its z counts from the row's first.
spec fn row_holds(tiles: [Tile], height: Int, x: Int, y: Int, z: Int) -> Bool {
  0 <= z < 8 and has_bit(tile_in_row(tiles, height, x >> 3, y), (x & 7) + 8 * z)
}

inline fn scan_row(
  size: [Side; 3],
  row: Coordinate,
  is_filled: fn([Int; 3]) -> Bool,
  edit answers: [u8],
  edit tiles: [Tile],
) {
  proved require tiles.size == ((size[0] + 7) >> 3) * size[1],
    answers.size == size[0] & ~31,
    8 * row < size[2]
  claim every i: Int, j: Int, k: Int {
    is_inside(size, i, j, 8 * row + k) or not row_holds(tiles, size[1], i, j, k)
  }

  claim every i: Int, j: Int, k: Int {
    if 0 <= k < 8 and is_inside(size, i, j, 8 * row + k) {
      row_holds(tiles, size[1], i, j, k) == is_filled([i, j, 8 * row + k])
    }
  }

  [width, height, depth] = size
  tiles.fill(0)
  for z in 0..min(8, depth - 8 * row) {
    invariant every i: Int, j: Int, k: Int {
      (0 <= i < width and k < z) or not row_holds(tiles, height, i, j, k)
    }

    invariant every i in 0..width, j in 0..height, k in 0..z {
      row_holds(tiles, height, i, j, k) == is_filled([i, j, 8 * row + k])
    }

    for y in 0..height {
      invariant every i: Int, j: Int, k: Int {
        (0 <= i < width and (k < z or (k == z and j < y))) or not row_holds(tiles, height, i, j, k)
      }

      invariant every i in 0..width, j in 0..height, k in 0..8 {
        if k < z or (k == z and j < y) {
          row_holds(tiles, height, i, j, k) == is_filled([i, j, 8 * row + k])
        }
      }

      rest = ask(width, y, 8 * row + z, is_filled, edit answers)
      put_answers(answers, rest, edit tiles, height, y, z)
    }
  }
}

// The answer for a cell of a line along x. The first have a byte each, and the rest have a bit.
spec fn answer_at(answers: [u8], rest: u64, x: Int) -> Bool {
  if 0 <= x < answers.size { answers[x] != 0 } else { has_bit(rest, x - answers.size) }
}

// The first loop can run in vectors, and the second does the few cells that are left.
inline fn ask(
  width: Side,
  y: Coordinate,
  z: Coordinate,
  is_filled: fn([Int; 3]) -> Bool,
  edit answers: [u8],
) -> u64 {
  proved require answers.size == width & ~31
  claim every x: Int { 0 <= x < width or not answer_at(answers, result, x) }
  claim every x in 0..width { answer_at(answers, result, x) == is_filled([x, y, z]) }

  for x, edit answer in answers {
    invariant every i in 0..x { (answers[i] != 0) == is_filled([i, y, z]) }

    answer = u8(is_filled([x, y, z]))
  }

  var rest: u64 = 0
  for i in 0..(width & 31) {
    invariant every k in i..64 { not has_bit(rest, k) }
    invariant every k in 0..i { has_bit(rest, k) == is_filled([(width & ~31) + k, y, z]) }

    rest |= u64(is_filled([(width & ~31) + i, y, z])) << i
  }

  rest
}

// This isn't inline, so that its guards are proved here, and not again for each user's closure.
simd fn put_answers(
  answers: [u8],
  rest: u64,
  edit tiles: [Tile],
  height: Side,
  y: Coordinate,
  z: Offset,
) {
  proved require y < height, answers.size % 32 == 0, answers.size <= 4096
  proved require every x in 0..answers.size + 64 {
    if x < answers.size or answer_at(answers, rest, x) { ((x >> 3) + 1) * height <= tiles.size }
  }

  claim every i: Int, j: Int, k: Int {
    row_holds(tiles, height, i, j, k)
      == (row_holds(old tiles, height, i, j, k)
        or (j == y and k == z and answer_at(answers, rest, i)))
  }

  for number in 0..answers.size / 32 {
    invariant every i: Int, j: Int, k: Int {
      row_holds(tiles, height, i, j, k)
        == (row_holds(old tiles, height, i, j, k)
          or (j == y and k == z and 0 <= i < 32 * number and answers[i] != 0))
    }

    piece = answers[32 * number..32 * number + 32]
    put_cells(masks.bitmask_x32(k => piece[k] != 0), edit tiles, height, 4 * number, y, z)
  }

  put_cells(rest, edit tiles, height, answers.size >> 3, y, z)
}

// Puts some cells of a line along x into their tiles, from the column `first` on.
inline fn put_cells(
  cells: u64,
  edit tiles: [Tile],
  height: Side,
  first: Coordinate,
  y: Coordinate,
  z: Offset,
) {
  proved require y < height
  proved require every k in 0..64 {
    if has_bit(cells, k) { (first + (k >> 3) + 1) * height <= tiles.size }
  }

  claim every i: Int, j: Int, k: Int {
    row_holds(tiles, height, i, j, k)
      == (row_holds(old tiles, height, i, j, k)
        or (j == y and k == z and has_bit(cells, i - 8 * first)))
  }

  var left = cells, column = first
  while left != 0 {
    invariant every b in 0..64 { has_bit(left, b) == has_bit(cells, b + 8 * (column - first)) }
    invariant every i: Int, j: Int, k: Int {
      row_holds(tiles, height, i, j, k)
        == (row_holds(old tiles, height, i, j, k)
          or (j == y and k == z and i < 8 * column and has_bit(cells, i - 8 * first)))
    }

    tiles[column * height + y] |= (left & 0xff) << (8 * z)
    (left, column) = (left >> 8, column + 1)
  }
}
