// A window is a block of 8 by 8 by 8 cells in 64 bytes, which is one or two vector registers. It's
// just large enough to hold all that a turned brick can reach.

import masks
import ./brick { Brick }

// A level square of 8 by 8 cells. The cell at x and z is bit x + 8 * z.
pub type Tile = u64

// A tile for each y.
pub type Window = [Tile; 8]

// A window's bytes. The cell at x, y and z is bit x of byte 8 * y + z.
pub type Rows = [u8; 64]

// A cell's position along one axis of a window.
pub type Offset = Int where 0 <= it < 8

// The cells of a tile whose x is 0.
pub const first_file: Tile = 0x0101_0101_0101_0101

// Takes two tiles that are side by side, and returns the tile's worth of cells that begins at the
// given x or z of the first.
pub inline fn slide_x(first: Tile, second: Tile, x: Offset) -> Tile {
  from_first = first_file * (Tile(0xff) >> x)
  ((first >> x) & from_first) | ((second <<% (8 - x)) & ~from_first)
}

pub inline fn slide_z(first: Tile, second: Tile, z: Offset) -> Tile {
  // The second is shifted in two steps, since the whole shift can be 64.
  (first >> (8 * z)) | ((second <<% 8) <<% (56 - 8 * z))
}

pub inline fn rows_of(window: Window) -> Rows {
  var rows = [u8(0); 64]
  for k in 0..64 { rows[k] = u8.wrap(window[k / 8] >> (8 * (k % 8))) }
  rows
}

// The row of each cell of the brick that begins at a window's first cell.
const brick_rows = bytes_by(k => 8 * (k / 4 % 4) + k / 16)

// The bit of each cell of a brick, for each x that it may begin at.
const brick_bits = list_brick_bits()

fn list_brick_bits() -> [[u8; 64]; 8] {
  var bits = [[u8(0); 64]; 8]
  for x in 0..8 { bits[x] = bytes_by(k => 1 << ((x + k % 4) % 8)) }
  bits
}

pub fn bytes_by(value: fn(Int) -> Int) -> [u8; 64] {
  var bytes = [u8(0); 64]
  for k in 0..64 { bytes[k] = u8(value(k)) }
  bytes
}

// The 4 by 4 by 4 cells that begin at a cell of a window, or just before it. Any that are outside
// the window mean nothing, since the window wraps around.
pub inline fn brick_at(rows: Rows, x: Int, y: Int, z: Int) -> Brick {
  (first_row, bits) = (u8((8 * y + z) & 63), brick_bits[x & 7])
  var found = [u8(0); 64]
  for k in 0..64 {
    found[k] = rows[Int((brick_rows[k] + first_row) & 63)] & bits[k]
  }

  masks.bitmask_x64(k => found[k] != 0)
}
