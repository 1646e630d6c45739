// Says roughly where all 64 cubes of a turned 4 by 4 by 4 block are in another grid, a byte for
// each, so that they can be tested together. The cubes may be a brick's cells or a sector's bricks.
//
// A cube stands for the box that bounds it on the grid's axes, and every rounding widens that box.

import masks
import ./brick { Bit, Brick }
import ./fixed { fine_one, one }
import ./frame { Frame }
import ./overlap { Region }
import ./window { Tile, Window, rows_of }

// Bytes count in steps, of which a cube's side has 32. A cube is at most the square root of 3 wide,
// so a block always fits in a window's 256 steps.
type Lead = u8 where it <= 166
type Width = u8 where 32 <= it <= 58

// Sectors are placed more finely, in ticks. A brick's side has 4,096 and a cell's 1,024.
const cell_ticks = 1024
pub type Position = i32 where -(1 << 26) <= it <= 1 << 26

// In ticks. It's more than the tolerance and the error of the floats together.
const margin = 8

// On each of the grid's axes, `leads` are the steps from the block's low bound to each cube's,
// `fine_leads` are the same in ticks, and `widths` are the steps from there to the cube's high
// bound. `first_low` is the low bound of the first sector, and `slopes` are how far it moves for
// each cell. A brick is in the region if its low bound is at least `least` and less than `too_far`,
// in steps.
pub type Stencil {
  leads: [[Lead; 64]; 3],
  fine_leads: [[u16; 64]; 3],
  slopes: [[F32; 4]; 3],
  first_low: [F32; 4],
  least: [Position; 4],
  too_far: [Position; 4],
  widths: [Width; 3],
}

// For each axis of a block, its cubes' layers counted from the near end, and from the far end.
const layers = [layers_along(1), layers_along(4), layers_along(16)]

fn layers_along(stride: Int) -> [[Layer; 64]; 2] {
  var both = [[Layer(0); 64]; 2]
  for k in 0..64 {
    (both[0][k], both[1][k]) = (u16(k / stride % 4), u16(3 - k / stride % 4))
  }

  both
}

type Layer = u16 where it < 4
type Slope = u16 where it <= 4096

// The bits of a row from a position on, and up to it.
const bits_from: [u8; 8] = [0xff, 0xfe, 0xfc, 0xf8, 0xf0, 0xe0, 0xc0, 0x80]
const bits_up_to: [u8; 8] = [0x01, 0x03, 0x07, 0x0f, 0x1f, 0x3f, 0x7f, 0xff]

pub inline fn Stencil.new(frame: Frame, region: Region) -> Stencil {
  var slopes = [[F32(0); 4]; 3], first_low = [F32(0); 4]
  for k in 0..4 {
    first_low[k] = F32(frame.origin[k]) * (F32(cell_ticks) / F32(one)) - F32(margin)
  }

  for own in 0..3 {
    for k in 0..4 {
      slopes[own][k] = F32(frame.axes[own][k]) * (F32(cell_ticks) / F32(fine_one))
      first_low[k] += F32(min(frame.axes[own][k], 0)) * (F32(16 * cell_ticks) / F32(fine_one))
    }
  }

  (x, y, z) = (leads_on(frame, 0), leads_on(frame, 1), leads_on(frame, 2))
  (first, last) = (region.first, region.last)
  Stencil {
    leads: [x.0, y.0, z.0],
    fine_leads: [x.1, y.1, z.1],
    slopes,
    first_low,
    least: [8 * first[0] - i32(x.2), 8 * first[1] - i32(y.2), 8 * first[2] - i32(z.2), 0],
    too_far: [8 * last[0] + 8, 8 * last[1] + 8, 8 * last[2] + 8, 0],
    widths: [x.2, y.2, z.2],
  }
}

inline fn leads_on(frame: Frame, axis: Int) -> ([Lead; 64], [u16; 64], Width) {
  (x, y, z) = (frame.axes[0][axis], frame.axes[1][axis], frame.axes[2][axis])
  x_layers = layers[0][Int(x < 0)]
  y_layers = layers[1][Int(y < 0)]
  z_layers = layers[2][Int(z < 0)]
  (x_slope, y_slope, z_slope) = (slope(x), slope(y), slope(z))
  width: FineWidth = x_slope + y_slope + z_slope
  var leads = [Lead(0); 64], fine_leads = [u16(0); 64]
  for k in 0..64 {
    lead = x_layers[k] * x_slope + y_layers[k] * y_slope + z_layers[k] * z_slope
    (leads[k], fine_leads[k]) = (u8(lead >> 7), lead)
  }

  // One extra step makes up for the margin and the slopes' rounding, and two for rounding down the
  // block's bound, the lead and the width.
  (leads, fine_leads, u8((width >> 7) + 3))
}

type FineWidth = u16 where 4090 <= it <= 7100

inline fn slope(part: Int) -> Slope { u16(part.abs() >> 18) }

// The low bound of the sector that begins at a cell.
pub inline fn Stencil.sector_low(self, first: [Int; 3]) -> [Position; 4] {
  (x, y, z) = (F32(first[0]), F32(first[1]), F32(first[2]))
  var low = [Position(0); 4]
  for k in 0..4 {
    ticks = (@first_low[k] + x * @slopes[0][k]) + (y * @slopes[1][k] + z * @slopes[2][k])
    low[k] = i32(ticks.to_int_clamped(-(1 << 26), 1 << 26))
  }

  low
}

// The low bound of one of a sector's bricks, in steps of a cell.
pub inline fn Stencil.brick_low(self, sector: [Position; 4], bit: Bit) -> [Int; 3] {
  [
    (Int(sector[0]) + @fine_leads[0][bit]) >> 5,
    (Int(sector[1]) + @fine_leads[1][bit]) >> 5,
    (Int(sector[2]) + @fine_leads[2][bit]) >> 5,
  ]
}

// The bricks of a sector that reach into the region.
pub inline fn Stencil.within_region(self, sector: [Position; 4]) -> Brick {
  var least = [i32(0); 4], too_far = [i32(0); 4]
  for k in 0..4 {
    least[k] = (@least[k] - (sector[k] >> 7)).clamp(0, 255)
    too_far[k] = (@too_far[k] - (sector[k] >> 7)).clamp(0, 255)
  }

  @leads_between(0, u8(least[0]), u8(too_far[0]))
    & @leads_between(1, u8(least[1]), u8(too_far[1]))
    & @leads_between(2, u8(least[2]), u8(too_far[2]))
}

inline fn Stencil.leads_between(self, axis: Int, least: u8, too_far: u8) -> Brick {
  masks.bitmask_x64(k => (@leads[axis][k] >= least) & (@leads[axis][k] < too_far))
}

// The cubes that reach a filled cell of the window that begins at the block's low bound.
pub inline fn Stencil.near_filled(self, low: [Int; 3], window: Window) -> Brick {
  (x, y, z) = (u8(low[0] & 31), u8(low[1] & 31), u8(low[2] & 31))

  // A cube reaches two or three cells on each axis, which are a pair from each end.
  var pairs = [Tile(0); 8], stacked = [Tile(0); 8], found = [u8(0); 64]
  for k in 0..8 { pairs[k] = window[k] | (window[k] >> 8) }
  for k in 0..8 { stacked[k] = pairs[k] | pairs[(k + 1) % 8] }
  squares = rows_of(stacked)
  (y_more, z_more) = (y + @widths[1] - 32, z + @widths[2] - 32)
  for k in 0..64 {
    bits = bits_from[Int((@leads[0][k] + x) >> 5)]
      & bits_up_to[Int((@leads[0][k] + (x + @widths[0])) >> 5)]
    (lower, upper) = (((@leads[1][k] + y) >> 2) & 56, ((@leads[1][k] + y_more) >> 2) & 56)
    (near, far) = ((@leads[2][k] + z) >> 5, (@leads[2][k] + z_more) >> 5)
    found[k] = bits
      & (squares[Int(lower | near)]
        | squares[Int(lower | far)]
        | squares[Int(upper | near)]
        | squares[Int(upper | far)])
  }

  masks.bitmask_x64(k => found[k] != 0)
}
