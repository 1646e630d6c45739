// Says roughly where all 64 cubes of a turned 4 by 4 by 4 block are in another grid, a byte for
// each, so that they can be tested together. The cubes may be a brick's cells or a sector's bricks.
//
// A cube stands for the box that bounds it on the grid's axes, and every rounding widens that box.

import masks
import ./brick { Brick }
import ./fixed { fine_one }
import ./pose { Pose }
import ./window { Rows, bytes_by }

// Lengths here are in steps, of which a cube's side has 32.
pub const step_bits = 5

// Bounds are widened by more than the tolerance and the stencil's own error together.
const margin = fine_one / 256

// A cube is at most the square root of 3 wide, so a block always fits in a window's 256 steps.
type Lead = u8 where it <= 166
type Width = u8 where 32 <= it <= 58

// On each of the grid's axes, `leads` are the steps from the block's low bound to each cube's, and
// `widths` are those from there to the cube's high bound.
pub type Stencil { leads: [[Lead; 64]; 3], widths: [Width; 3] }

// For each axis of a block, its cubes' layers counted from the near end, and from the far end.
const layers = [layers_along(1), layers_along(4), layers_along(16)]

fn layers_along(stride: Int) -> [[Layer; 64]; 2] {
  var both = [[Layer(0); 64]; 2]
  for k in 0..64 {
    (both[0][k], both[1][k]) = (u16(k / stride % 4), u16(3 - k / stride % 4))
  }

  both
}

type Layer = u16 where it < 4
type Slope = u16 where it <= 4096

// The bits of a row from a position on, and up to it. They're indexed by a quarter of its steps.
const bits_from = bytes_by(k => (0xff << (k / 8)) & 0xff)
const bits_up_to = bytes_by(k => 0xff >> (7 - k / 8))

pub inline fn Stencil.new(pose: Pose) -> Stencil {
  Stencil {
    leads: [leads_on(pose, 0), leads_on(pose, 1), leads_on(pose, 2)],
    widths: [width_on(pose, 0), width_on(pose, 1), width_on(pose, 2)],
  }
}

inline fn leads_on(pose: Pose, axis: Int) -> [Lead; 64] {
  (x, y, z) = (pose.axes[0][axis], pose.axes[1][axis], pose.axes[2][axis])
  (x_layers, y_layers, z_layers) =
    (layers[0][Int(x < 0)], layers[1][Int(y < 0)], layers[2][Int(z < 0)])
  (x_slope, y_slope, z_slope) = (slope(x), slope(y), slope(z))
  var leads = [Lead(0); 64]
  for k in 0..64 {
    leads[k] = u8((x_layers[k] * x_slope + y_layers[k] * y_slope + z_layers[k] * z_slope) >> 7)
  }

  leads
}

inline fn slope(part: Int) -> Slope { u16(part.abs() >> 18) }

inline fn width_on(pose: Pose, axis: Int) -> Width {
  width = pose.axes[0][axis].abs() + pose.axes[1][axis].abs() + pose.axes[2][axis].abs()

  // The extra steps make up for rounding down the block's bound, the lead and this.
  u8(((width + 2 * margin) >> (30 - step_bits)) + 2)
}

// How far a block's low bound is from its first corner on one axis, if a cube's side is fine_one.
pub inline fn low_bound(pose: Pose, axis: Int) -> Int {
  4 * (min(pose.axes[0][axis], 0) + min(pose.axes[1][axis], 0) + min(pose.axes[2][axis], 0))
    - margin
}

// The cubes that reach into a grid, given the block's low bound and the grid's size in steps.
pub inline fn Stencil.within(self, low: [Int; 3], size: [Int; 3]) -> Brick {
  @within_on(0, low[0], size[0]) & @within_on(1, low[1], size[1]) & @within_on(2, low[2], size[2])
}

inline fn Stencil.within_on(self, axis: Int, low: Int, size: Int) -> Brick {
  least = u8((-low - @widths[axis]).clamp(0, 255))
  too_far = u8((size - low).clamp(0, 255))
  masks.bitmask_x64(k => (@leads[axis][k] >= least) & (@leads[axis][k] < too_far))
}

// The cubes that reach a filled cell of the window that begins at the block's low bound.
pub inline fn Stencil.near_filled(self, low: [Int; 3], rows: Rows) -> Brick {
  (x, y, z) = (u8(low[0] & 31), u8(low[1] & 31), u8(low[2] & 31))

  // A cube reaches two or three cells on each axis, which are a pair from each end.
  var pairs = [u8(0); 64], squares = [u8(0); 64], found = [u8(0); 64]
  for k in 0..64 { pairs[k] = rows[k] | rows[(k + 1) % 64] }
  for k in 0..64 { squares[k] = pairs[k] | pairs[(k + 8) % 64] }
  (y_more, z_more) = (y + @widths[1] - 32, z + @widths[2] - 32)
  for k in 0..64 {
    bits = bits_from[Int((@leads[0][k] + x) >> 2)]
      & bits_up_to[Int((@leads[0][k] + (x + @widths[0])) >> 2)]
    (lower, upper) = (((@leads[1][k] + y) >> 2) & 56, ((@leads[1][k] + y_more) >> 2) & 56)
    (near, far) = ((@leads[2][k] + z) >> 5, (@leads[2][k] + z_more) >> 5)
    found[k] = bits
      & (squares[Int(lower | near)]
        | squares[Int(lower | far)]
        | squares[Int(upper | near)]
        | squares[Int(upper | far)])
  }

  masks.bitmask_x64(k => found[k] != 0)
}
