// Shrinks a region of a grid to the cells that are in it.

import ./grid { ColumnNumber, Coordinate, Grid }
import ./region { Region }
import ./window { Offset, Tile }

// Whether what's left of a region is inside it, and has every cell of the grid that it had.
pub spec fn keeps_cells(cells: Grid, region: Region, left: Region?) -> Bool {
  is_inside(left, region) and every x: Int, y: Int, z: Int {
    if region.has([x, y, z]) and cells.holds(x, y, z) { has(left, x, y, z) }
  }
}

spec fn is_inside(left: Region?, region: Region) -> Bool {
  if left is some(kept) { kept.is_part_of(region) } else { true }
}

spec fn has(left: Region?, x: Int, y: Int, z: Int) -> Bool {
  left is some(kept) and kept.has([x, y, z])
}

// How many tiles `shrink` may have to read.
pub inline fn tile_count(region: Region) -> Int {
  Region { first, last } = region
  (Int(last[0] >> 3) - (first[0] >> 3) + 1) * (Int(last[1]) - first[1] + 1)
    * (Int(last[2] >> 3) - (first[2] >> 3) + 1)
}

// The least region that has all the cells of another, or none if it has no cells.
pub simd fn shrink(cells: Grid, region: Region) -> Region? {
  proved require cells.has_column(region.last[0] >> 3, region.last[2] >> 3)
  proved require region.is_in_order()
  claim keeps_cells(cells, region, result)

  Region { first, last } = region
  var found: Region? = none
  for z in Int(first[2]) >> 3..(Int(last[2]) >> 3) + 1 {
    invariant is_inside(found, region) and every i: Int, j: Int, k: Int {
      if region.has([i, j, k]) and cells.holds(i, j, k) and k >> 3 < z { has(found, i, j, k) }
    }

    for x in Int(first[0]) >> 3..(Int(last[0]) >> 3) + 1 {
      invariant is_inside(found, region) and every i: Int, j: Int, k: Int {
        is_done = k >> 3 < z or (k >> 3 == z and i >> 3 < x)
        if region.has([i, j, k]) and cells.holds(i, j, k) and is_done { has(found, i, j, k) }
      }

      part = in_column(cells, region, x, z) else continue
      found = if found is some(earlier) { joined(earlier, part) } else { part }
    }
  }

  found
}

inline fn in_column(cells: Grid, region: Region, x: ColumnNumber, z: ColumnNumber) -> Region? {
  proved require cells.has_column(x, z)
  proved require region.first[0] >> 3 <= x <= region.last[0] >> 3
  proved require region.first[2] >> 3 <= z <= region.last[2] >> 3
  proved require region.is_in_order()
  claim is_inside(result, region)
  claim every i: Int, j: Int, k: Int {
    if region.has([i, j, k]) and cells.holds(i, j, k) and i >> 3 == x and k >> 3 == z {
      has(result, i, j, k)
    }
  }

  Region { first, last } = region
  wanted = window.rectangle(
    max(first[0] - 8 * x, 0),
    min(last[0] - 8 * x, 7),
    max(first[2] - 8 * z, 0),
    min(last[2] - 8 * z, 7),
  )

  // `shadow` has each x and z at which there's a cell.
  var shadow: Tile = 0, bottom = last[1], top = first[1]
  for y in Int(first[1])..min(Int(last[1]) + 1, cells.height(x, z)) {
    invariant every bit in 0..64 {
      if has_bit(shadow, bit) { has_bit(wanted, bit) }
    }

    invariant first[1] <= bottom <= last[1] and first[1] <= top <= min(y, last[1])
    invariant shadow == 0 or bottom <= top
    invariant every j in first[1]..y, bit in 0..64 {
      if has_bit(cells.level(x, j, z), bit) and has_bit(wanted, bit) {
        has_bit(shadow, bit) and bottom <= j <= top
      }
    }

    seen = cells.tile(x, y, z) & wanted
    shadow |= seen
    if seen != 0 { (bottom, top) = (min(bottom, i32(y)), i32(y)) }
  }

  if shadow == 0 { return none }
  ((left, right), (near, far)) = (files_of(shadow), ranks_of(shadow))
  Region {
    first: [i32(8 * x + left), bottom, i32(8 * z + near)],
    last: [i32(8 * x + right), top, i32(8 * z + far)],
  }
}

// The first and last x at which a tile has a cell.
inline fn files_of(tile: Tile) -> (Offset, Offset) {
  proved require tile != 0
  claim every bit in 0..64 {
    if has_bit(tile, bit) { result.0 <= bit & 7 <= result.1 }
  } by bits

  claim any bit in 0..64 { has_bit(tile, bit) and bit & 7 == result.0 } by bits
  claim any bit in 0..64 { has_bit(tile, bit) and bit & 7 == result.1 } by bits

  halves = tile | (tile >> 32)
  quarters = halves | (halves >> 16)
  files = u8.wrap(quarters | (quarters >> 8))
  (files.trailing_zeros(), files.bit_width() - 1)
}

// The first and last z.
inline fn ranks_of(tile: Tile) -> (Offset, Offset) {
  proved require tile != 0
  claim every bit in 0..64 {
    if has_bit(tile, bit) { result.0 <= bit >> 3 <= result.1 }
  } by bits

  claim any bit in 0..64 { has_bit(tile, bit) and bit >> 3 == result.0 } by bits
  claim any bit in 0..64 { has_bit(tile, bit) and bit >> 3 == result.1 } by bits

  (tile.trailing_zeros() >> 3, (tile.bit_width() - 1) >> 3)
}

inline fn joined(a: Region, b: Region) -> Region {
  var both = a
  for axis in 0..3 {
    both.first[axis] = min(a.first[axis], b.first[axis])
    both.last[axis] = max(a.last[axis], b.last[axis])
  }

  both
}
