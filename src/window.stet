// A window is a block of 8 by 8 by 8 cells in 64 bytes, which is one or two vector registers. It's
// just large enough to hold all that a turned brick can reach.

import masks
import ./brick { Bit, Brick }

// A level square of 8 by 8 cells. The cell at x and z is bit x + 8 * z.
pub type Tile = u64

// A tile for each y.
pub type Window = [Tile; 8]

// A window's bytes. The cell at x, y and z is bit x of byte 8 * y + z.
pub type Rows = [u8; 64]

// A cell's position along one axis of a window.
pub type Offset = Int where 0 <= it < 8

// Whether a window has the cell at x, y and z.
pub spec fn is_set(window: Window, x: Int, y: Int, z: Int) -> Bool {
  0 <= x < 8 and 0 <= y < 8 and 0 <= z < 8 and has_bit(window[y], x + 8 * z)
}

// The cells of a tile whose x is 0.
pub const first_file: Tile = 0x0101_0101_0101_0101

// The cells of a tile from each x on.
const files_from: [Tile; 8] = [
  0xff * first_file,
  0xfe * first_file,
  0xfc * first_file,
  0xf8 * first_file,
  0xf0 * first_file,
  0xe0 * first_file,
  0xc0 * first_file,
  0x80 * first_file,
]

// Takes a square of four tiles, in order of z and then x, and returns the tile's worth of cells
// that begins at the given x and z of the first. Those cells are all at different bits, so they're
// merged and then turned into place.
pub inline fn slide(square: [Tile; 4], x: Offset, z: Offset) -> Tile {
  claim every i in 0..8, k in 0..8 {
    has_bit(result, i + 8 * k)
      == has_bit(square[((x + i) >> 3) + 2 * ((z + k) >> 3)], ((x + i) & 7) + 8 * ((z + k) & 7))
  }

  (from_x, from_z) = (files_from[x], Tile.max_value() <<% (8 * z))
  prove every bit in 0..64 { has_bit(from_x, bit) == (bit & 7 >= x) }
  prove every bit in 0..64 { has_bit(from_z, bit) == (bit >> 3 >= z) }
  merged =
    choose(from_z, choose(from_x, square[0], square[1]), choose(from_x, square[2], square[3]))
  prove every bit in 0..64 {
    has_bit(merged, bit) == has_bit(square[Int(bit & 7 < x) + 2 * Int(bit >> 3 < z)], bit)
  }

  raised = merged.rotate_left(8)
  prove every bit in 0..64 { has_bit(raised, bit) == has_bit(merged, (bit + 56) & 63) } by bits
  rotated(choose(from_x, merged, raised), x + 8 * z)
}

inline fn choose(mask: Tile, inside: Tile, outside: Tile) -> Tile {
  claim every bit in 0..64 {
    has_bit(result, bit)
      == if has_bit(mask, bit) { has_bit(inside, bit) } else { has_bit(outside, bit) }
  }

  ((inside ^ outside) & mask) ^ outside
}

inline fn rotated(tile: Tile, first: Bit) -> Tile {
  claim every bit in 0..64 { has_bit(result, bit) == has_bit(tile, (first + bit) & 63) } by bits

  tile.rotate_right(first)
}

pub inline fn rows_of(window: Window) -> Rows {
  claim every k in 0..64 { result[k] == u8.wrap(window[k / 8] >> (8 * (k % 8))) }

  var rows = [u8(0); 64]
  for k in 0..64 { rows[k] = u8.wrap(window[k / 8] >> (8 * (k % 8))) }
  rows
}

// The row and the bit of each cell of the brick that begins at 1, 1, 1.
const brick_rows = bytes_by(k => 8 * (k / 4 % 4 + 1) + k / 16 + 1)
const brick_bits = bytes_by(k => 2 << (k % 4))

fn bytes_by(value: fn(Int) -> Int) -> [u8; 64] {
  var bytes = [u8(0); 64]
  for k in 0..64 { bytes[k] = u8(value(k)) }
  bytes
}

// The 4 by 4 by 4 cells that begin at 1, 1, 1.
pub inline fn inner_brick(window: Window) -> Brick {
  claim every bit in 0..64 {
    has_bit(result, bit) == is_set(window, (bit & 3) + 1, ((bit >> 2) & 3) + 1, (bit >> 4) + 1)
  }

  rows = rows_of(window)
  var found = [u8(0); 64]
  for k in 0..64 { found[k] = rows[Int(brick_rows[k] & 63)] & brick_bits[k] }
  masks.bitmask_x64(k => found[k] != 0)
}

// Whether a window has every cell from `first` to `last`, including both.
pub inline fn is_solid(window: Window, first: [Offset; 3], last: [Offset; 3]) -> Bool {
  claim result == every x in first[0]..=last[0], y in first[1]..=last[1], z in first[2]..=last[2] {
    is_set(window, x, y, z)
  }

  wanted = rectangle(first[0], last[0], first[2], last[2])
  for y in first[1]..last[1] + 1 {
    missing = wanted & ~window[y]
    if missing != 0 {
      spec bit = missing.trailing_zeros()
      prove has_bit(wanted, bit) and not is_set(window, bit & 7, y, bit >> 3)
      return false
    }
  }

  true
}

// The cells of a tile from the first x and z to the last.
pub inline fn rectangle(first_x: Offset, last_x: Offset, first_z: Offset, last_z: Offset) -> Tile {
  claim every bit in 0..64 {
    has_bit(result, bit) == (first_x <= bit & 7 <= last_x and first_z <= bit >> 3 <= last_z)
  } by bits

  row = (Tile(0xff) << first_x) & (Tile(0xff) >> (7 - last_x))
  (row *% first_file)
    & (Tile.max_value() <<% (8 * first_z))
    & (Tile.max_value() >> (56 - 8 * last_z))
}

// The 3 by 3 by 3 cells that begin at a cell of a window or just before it, in the first three
// layers of a brick. Any that are outside the window mean nothing, since it wraps around.
pub inline fn neighborhood(window: Window, x: Int, y: Int, z: Int) -> Brick {
  proved require -1 <= x < 8, -1 <= y < 8, -1 <= z < 8
  claim every bit in 0..64 {
    (i, j, k) = (x + (bit & 3), y + ((bit >> 2) & 3), z + (bit >> 4))
    if bit & 3 < 3
        and (bit >> 2) & 3 < 3
        and bit >> 4 < 3
        and 0 <= i < 8
        and 0 <= j < 8
        and 0 <= k < 8 {
      has_bit(result, bit) == is_set(window, i, j, k)
    }
  }

  turn = (x + 8 * z) & 63
  first_layers([
    rotated(window[y & 7], turn),
    rotated(window[(y + 1) & 7], turn),
    rotated(window[(y + 2) & 7], turn),
  ])
}

// The first 3 by 3 cells of three tiles, as a brick.
inline fn first_layers(tiles: [Tile; 3]) -> Brick {
  claim every bit in 0..64 {
    (i, j, k) = (bit & 3, (bit >> 2) & 3, bit >> 4)
    has_bit(result, bit) == (i < 3 and j < 3 and k < 3 and has_bit(tiles[j], i + 8 * k))
  } by bits

  var bytes =
    (tiles[0] & 0x07_0707) | ((tiles[1] & 0x07_0707) << 4) | ((tiles[2] & 0x07_0707) << 32)

  // Two swaps interleave the bytes of the word's halves.
  pairs = (bytes ^ (bytes >> 16)) & 0xffff_0000
  bytes ^= pairs | (pairs << 16)
  singles = (bytes ^ (bytes >> 8)) & 0xff00_0000_ff00
  bytes ^ (singles | (singles << 8))
}

// These three return a line of cells that crosses some tiles, which follow each other on its axis.
pub inline fn line_along_x(tiles: [Tile; 4], z: Offset) -> u32 {
  claim every k in 0..32 {
    has_bit(result, k) == has_bit(tiles[k >> 3], (k & 7) + 8 * z)
  } by bits

  var line: u64 = 0
  for i in 0..4 { line |= ((tiles[i] >> (8 * z)) & 0xff) << (8 * i) }
  u32(line)
}

pub inline fn line_along_y(tiles: [Tile], x: Offset, z: Offset) -> u8 {
  proved require tiles.size == 8
  claim every k in 0..8 { has_bit(result, k) == has_bit(tiles[k], x + 8 * z) }

  bit = Tile(1) << (x + 8 * z)
  var eight = [Tile(0); 8], found: u8 = 0
  for k in 0..8 { eight[k] = tiles[k] & bit }
  prove every k in 0..8 { (eight[k] != 0) == has_bit(tiles[k], x + 8 * z) }
  for k in 0..8 {
    found |= if eight[k] != 0 { u8(1) << k } else { 0 }
  }

  found
}

pub inline fn line_along_z(tiles: [Tile; 4], x: Offset) -> u32 {
  claim every k in 0..32 {
    has_bit(result, k) == has_bit(tiles[k >> 3], x + 8 * (k & 7))
  }

  var bytes = [u8(0); 32]
  for k in 0..32 { bytes[k] = u8.wrap(tiles[k / 8] >> (8 * (k % 8))) }
  bit = u8(1) << x
  masks.bitmask_x32(k => bytes[k] & bit != 0)
}
