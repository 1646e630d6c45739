// Says roughly where all 64 cubes of a turned 4 by 4 by 4 block are in another grid, a byte for
// each, so that they can be tested together. The cubes may be a brick's cells or a sector's bricks.
//
// A cube stands for the box that bounds it on the grid's axes, and every rounding widens that box.

import masks
import ./brick { Axis, Bit, Brick, cube_of, is_small }
import ./fixed { fine_one, one }
import ./grid { Coordinate }
import ./region { Region }
import ./transform { Transform, leeway }
import ./window { Rows, Tile, Window, is_set, rows_of }

// Bytes count in steps, of which a cube's side has 32. A cube is at most the square root of 3 wide,
// so a block always fits in a window's 256 steps.
type Lead = u8 where it <= 166
type Width = u8 where 32 <= it <= 58

// Sectors are placed more finely, in ticks. A brick's side has 4,096 and a cell's 1,024.
pub type Position = i32 where -(1 << 26) <= it <= 1 << 26

// In ticks. It's more than the leeway.
const margin = 8

// On each of the grid's axes, `leads` are the steps from the block's low bound to each cube's,
// `fine_leads` are the same in ticks, and `widths` are the steps from there to the cube's high
// bound. `first_low` is the low bound of the first sector, in a Direction's scale. A brick is in
// the region if its low bound is at least `least` and less than `too_far`, in steps.
pub type Stencil {
  leads: [[Lead; 64]; 3],
  fine_leads: [[u16; 64]; 3],
  pub readonly transform: Transform,
  first_low: [FineLow; 3],
  least: [Position; 4],
  too_far: [Position; 4],
  widths: [Width; 3],
  pub readonly region: ProofOnly<Region>,
}
  claim every axis in 0..3 {
    are_leads(@transform, axis, @leads[axis], @fine_leads[axis], @widths[axis])
  }
  claim every axis in 0..3 { @first_low[axis] == @transform.low([0; 3], 16, axis) }
  claim every axis in 0..3 {
    @least[axis] == 8 * @region.first[axis] - @widths[axis]
      and @too_far[axis] == 8 * @region.last[axis] + 8
  }

type FineLow = Int where -(1 << 45) - (1 << 36) <= it <= 1 << 45

// How far one of a block's cubes is from the block's low bound, if their sides are one cell.
spec fn exact_lead(transform: Transform, axis: Axis, bit: Bit) -> Int {
  opaque
  lead_along(transform.axes[0][axis], bit & 3)
    + lead_along(transform.axes[1][axis], (bit >> 2) & 3)
    + lead_along(transform.axes[2][axis], bit >> 4)
}

spec fn lead_along(slope: Int, layer: Int) -> Int {
  if slope < 0 { (layer - 3) * slope } else { layer * slope }
}

// The leads and the width are the exact ones, rounded down by no more than this.
spec fn are_leads(
  transform: Transform,
  axis: Axis,
  leads: [Lead; 64],
  fine_leads: [u16; 64],
  width: Width,
) -> Bool {
  (width - 3) * (1 << 25) <= transform.width(axis) < (width - 2) * (1 << 25) + (3 << 18)
    and every bit in 0..64 {
      0 <= exact_lead(transform, axis, bit) - fine_leads[bit] * (1 << 18) <= 9 << 18
        and leads[bit] == fine_leads[bit] >> 7
    }
}

// For each axis of a block, its cubes' layers counted from the near end, and from the far end.
const layers = [layers_along(1), layers_along(4), layers_along(16)]

fn layers_along(stride: Stride) -> [[Layer; 64]; 2] {
  var both = [[Layer(0); 64]; 2]
  for k in 0..64 {
    (both[0][k], both[1][k]) = (u16(k / stride % 4), u16(3 - k / stride % 4))
  }

  both
}

type Stride = Int where it > 0
type Layer = u16 where it < 4
type Slope = u16 where it <= 4096

// The bits of a row from a position on, and up to it.
const bits_from: [u8; 8] = [0xff, 0xfe, 0xfc, 0xf8, 0xf0, 0xe0, 0xc0, 0x80]
const bits_up_to: [u8; 8] = [0x01, 0x03, 0x07, 0x0f, 0x1f, 0x3f, 0x7f, 0xff]

pub inline fn Stencil.new(transform: Transform, region: Region) -> Stencil {
  claim identical(result.transform, transform) and result.region == region

  (x, y, z) = (leads_on(transform, 0), leads_on(transform, 1), leads_on(transform, 2))
  (first, last) = (region.first, region.last)
  Stencil {
    leads: [x.0, y.0, z.0],
    fine_leads: [x.1, y.1, z.1],
    transform,
    first_low: [first_low_on(transform, 0), first_low_on(transform, 1), first_low_on(transform, 2)],
    least: [8 * first[0] - i32(x.2), 8 * first[1] - i32(y.2), 8 * first[2] - i32(z.2), 0],
    too_far: [8 * last[0] + 8, 8 * last[1] + 8, 8 * last[2] + 8, 0],
    widths: [x.2, y.2, z.2],
    region: proof_only(region),
  }
}

inline fn first_low_on(transform: Transform, axis: Axis) -> FineLow {
  (x, y, z) =
    (Int(transform.axes[0][axis]), Int(transform.axes[1][axis]), Int(transform.axes[2][axis]))
  Int(transform.origin[axis]) * (fine_one / one) + 16 * (min(x, 0) + min(y, 0) + min(z, 0))
}

inline fn leads_on(transform: Transform, axis: Axis) -> ([Lead; 64], [u16; 64], Width) {
  claim are_leads(transform, axis, result.0, result.1, result.2)

  (x, y, z) = (transform.axes[0][axis], transform.axes[1][axis], transform.axes[2][axis])
  x_layers = layers[0][Int(x < 0)]
  y_layers = layers[1][Int(y < 0)]
  z_layers = layers[2][Int(z < 0)]
  (x_slope, y_slope, z_slope) = (slope(x), slope(y), slope(z))
  width: FineWidth = x_slope + y_slope + z_slope
  var leads = [Lead(0); 64], fine_leads = [u16(0); 64]
  for k in 0..64 {
    lead = x_layers[k] * x_slope + y_layers[k] * y_slope + z_layers[k] * z_slope
    proof {
      // Layers are counted from the side that's lowest along the axis.
      prove x_layers[k] == if x < 0 { 3 - (k & 3) } else { k & 3 }
      prove y_layers[k] == if y < 0 { 3 - ((k >> 2) & 3) } else { (k >> 2) & 3 }
      prove z_layers[k] == if z < 0 { 3 - (k >> 4) } else { k >> 4 }
      lead_is_close(x, k & 3, x_layers[k], x_slope)
      lead_is_close(y, (k >> 2) & 3, y_layers[k], y_slope)
      lead_is_close(z, k >> 4, z_layers[k], z_slope)
    }

    (leads[k], fine_leads[k]) = (u8(lead >> 7), lead)
  }

  // One extra step makes up for the margin and the slopes' rounding, and two for rounding down the
  // block's bound, the lead and the width.
  (leads, fine_leads, u8((width >> 7) + 3))
}

proof fn lead_is_close(exact: Int, layer: Int, from_low: Int, rounded: Int) {
  require 0 <= layer < 4,
    from_low == if exact < 0 { 3 - layer } else { layer },
    rounded == exact.abs() >> 18
  claim 0 <= lead_along(exact, layer) - from_low * rounded * (1 << 18) <= 3 << 18
}

type FineWidth = u16 where 4090 <= it <= 7100

inline fn slope(part: Int) -> Slope { u16(part.abs() >> 18) }

// Whether this is the low bound, in ticks, of the sector that begins at a cell.
pub spec fn Stencil.is_sector_low(self, low: [Position; 4], first: [Int; 3]) -> Bool {
  is_small(first) and every axis in 0..3 {
    low[axis] == (@transform.low(first, 16, axis) >> 20) - margin
  }
}

// Whether this is a low bound, in steps, of the block that begins at a cell. Its cubes have one
// cell on a side, or four.
pub spec fn Stencil.is_block_low(self, low: [Int; 3], first: [Int; 3], side: Int) -> Bool {
  is_small(first) and every axis in 0..3 {
    if side == 1 {
      leeway <= @transform.low(first, 4, axis) - low[axis] * (1 << 25) <= 7 << 23
    } else {
      side == 4 and leeway <= @transform.low(first, 16, axis) - low[axis] * (1 << 27) <= 7 << 25
    }
  }
}

// Whether the box that stands for one of a block's cubes reaches a layer of cubes of its size.
pub spec fn Stencil.spans(self, low: [Int; 3], bit: Bit, axis: Axis, layer: Int) -> Bool {
  (low[axis] + @leads[axis][bit]) >> 5
    <= layer
    <= (low[axis] + @leads[axis][bit] + @widths[axis]) >> 5
}

// A cube's low bound is its lead past its block's.
proof fn cube_is_placed(transform: Transform, first: [Int; 3], side: Int, bit: Bit, axis: Axis) {
  require is_small(first), side == 1 or side == 4
  claim transform.low(cube_of(first, side, bit), side, axis)
    == transform.low(first, 4 * side, axis) + side * exact_lead(transform, axis, bit)
}

// Every rounding widens a cube's box.
pub proof fn Stencil.box_has_cube(
  self,
  low: [Int; 3],
  first: [Int; 3],
  side: Int,
  bit: Bit,
  axis: Axis,
  layer: Int,
) {
  require @is_block_low(low, first, side), side == 1 or side == 4
  require @transform.reaches_layer(cube_of(first, side, bit), side, axis, layer)
  claim @spans(low, bit, axis, if side == 1 { layer } else { layer >> 2 })
  claim 0 <= (if side == 1 { layer } else { layer >> 2 }) - (low[axis] >> 5) < 8
  claim if side == 4 {
    8 * layer - @widths[axis] <= low[axis] + @leads[axis][bit] < 8 * layer + 8
  }

  cube_is_placed(@transform, first, side, bit, axis)
}

// A brick reaches all that its cells do.
pub proof fn brick_has_cell(transform: Transform, first: [Int; 3], bit: Bit, other: [Int; 3]) {
  require is_small(first), transform.reaches(cube_of(first, 1, bit), 1, other)
  claim transform.reaches(first, 4, other)

  prove every axis in 0..3 {
    0 <= exact_lead(transform, axis, bit) <= 3 * transform.width(axis)
  }
}

// The low bound of the sector that begins at a cell.
pub inline fn Stencil.sector_low(self, first: [Coordinate; 3]) -> [Position; 4] {
  claim @is_sector_low(result, first)

  [@sector_low_on(first, 0), @sector_low_on(first, 1), @sector_low_on(first, 2), 0]
}

inline fn Stencil.sector_low_on(self, first: [Coordinate; 3], axis: Axis) -> Position {
  claim result == (@transform.low(first, 16, axis) >> 20) - margin

  [x, y, z] = @transform.axes
  i32(
    ((@first_low[axis] + first[0] * x[axis] + first[1] * y[axis] + first[2] * z[axis]) >> 20)
      - margin
  )
}

// The low bound of a sector, in steps of a brick.
pub inline fn Stencil.coarse_low(
  self,
  sector: [Position; 4],
  first: ProofOnly<[Int; 3]>,
) -> [Int; 3] {
  proved require @is_sector_low(sector, first)
  claim @is_block_low(result, first, 4) and every axis in 0..3 { result[axis] == sector[axis] >> 7 }

  [Int(sector[0]) >> 7, Int(sector[1]) >> 7, Int(sector[2]) >> 7]
}

// The low bound of one of a sector's bricks, in steps of a cell.
pub inline fn Stencil.brick_low(
  self,
  sector: [Position; 4],
  first: ProofOnly<[Int; 3]>,
  bit: Bit,
) -> [Int; 3] {
  proved require @is_sector_low(sector, first), is_small(cube_of(first, 4, bit))
  claim @is_block_low(result, cube_of(first, 4, bit), 1)

  // On each axis, a brick's bound is its sector's and the brick's lead.
  proof {
    cube_is_placed(@transform, first, 4, bit, 0)
    cube_is_placed(@transform, first, 4, bit, 1)
    cube_is_placed(@transform, first, 4, bit, 2)
  }

  [
    (Int(sector[0]) + @fine_leads[0][bit]) >> 5,
    (Int(sector[1]) + @fine_leads[1][bit]) >> 5,
    (Int(sector[2]) + @fine_leads[2][bit]) >> 5,
  ]
}

// The bricks of a sector that reach into the region.
pub inline fn Stencil.within_region(
  self,
  sector: [Position; 4],
  first: ProofOnly<[Int; 3]>,
) -> Brick {
  proved require @is_sector_low(sector, first)
  claim every bit: Bit, other: [Int; 3] {
    if @region.has(other) and @transform.reaches(cube_of(first, 4, bit), 4, other) {
      has_bit(result, bit)
    }
  } by {
    low = [Int(sector[0]) >> 7, Int(sector[1]) >> 7, Int(sector[2]) >> 7]
    @box_has_cube(low, first, 4, bit, 0, other[0])
    @box_has_cube(low, first, 4, bit, 1, other[1])
    @box_has_cube(low, first, 4, bit, 2, other[2])
  }

  var least = [i32(0); 4], too_far = [i32(0); 4]
  for k in 0..4 {
    least[k] = (@least[k] - (sector[k] >> 7)).clamp(0, 255)
    too_far[k] = (@too_far[k] - (sector[k] >> 7)).clamp(0, 255)
  }

  (x, y, z) = (
    @leads_between(0, u8(least[0]), u8(too_far[0])),
    @leads_between(1, u8(least[1]), u8(too_far[1])),
    @leads_between(2, u8(least[2]), u8(too_far[2])),
  )
  x & y & z
}

inline fn Stencil.leads_between(self, axis: Axis, least: u8, too_far: u8) -> Brick {
  claim every bit in 0..64 {
    has_bit(result, bit) == (least <= @leads[axis][bit] < too_far)
  }

  masks.bitmask_x64(k => (@leads[axis][k] >= least) & (@leads[axis][k] < too_far))
}

// The cubes that reach a filled cell of the window that begins at the block's low bound.
pub inline fn Stencil.near_filled(self, low: [Int; 3], window: Window) -> Brick {
  claim every bit in 0..64, i in 0..8, j in 0..8, k in 0..8 {
    if is_set(window, i, j, k)
        and @spans(low, bit, 0, (low[0] >> 5) + i)
        and @spans(low, bit, 1, (low[1] >> 5) + j)
        and @spans(low, bit, 2, (low[2] >> 5) + k) {
      has_bit(result, bit)
    }
  }

  (x, y, z) = (u8(low[0] & 31), u8(low[1] & 31), u8(low[2] & 31))
  squares = squares_of(window)
  var found = [u8(0); 64]
  for lane in 0..64 {
    invariant every bit in 0..lane, i in 0..8, j in 0..8, k in 0..8 {
      if is_set(window, i, j, k)
          and @spans(low, bit, 0, (low[0] >> 5) + i)
          and @spans(low, bit, 1, (low[1] >> 5) + j)
          and @spans(low, bit, 2, (low[2] >> 5) + k) {
        found[bit] != 0
      }
    }

    found[lane] = filled_in_box(
      squares,
      proof_only(window),
      [@leads[0][lane] + x, @leads[1][lane] + y, @leads[2][lane] + z],
      @widths,
    )
  }

  masks.bitmask_x64(k => found[k] != 0)
}

// Each row of a window, merged with the next ones along y and z.
inline fn squares_of(window: Window) -> Rows {
  claim are_squares(result, window)

  var pairs = [Tile(0); 8], stacked = [Tile(0); 8]
  for k in 0..8 { pairs[k] = window[k] | (window[k] >> 8) }
  for k in 0..8 { stacked[k] = pairs[k] | pairs[(k + 1) % 8] }
  prove every y in 0..7, bit in 0..64 {
    has_bit(stacked[y], bit) == (has_bit(pairs[y], bit) or has_bit(pairs[y + 1], bit))
  }

  rows_of(stacked)
}

spec fn are_squares(squares: Rows, window: Window) -> Bool {
  every x in 0..8, y in 0..7, z in 0..7 {
    has_bit(squares[8 * y + z], x)
      == (is_set(window, x, y, z)
        or is_set(window, x, y + 1, z)
        or is_set(window, x, y, z + 1)
        or is_set(window, x, y + 1, z + 1))
  }
}

// A cube reaches two or three cells on each axis, which are a pair from each end. This isn't 0 if
// any of those is filled.
inline fn filled_in_box(
  squares: Rows,
  window: ProofOnly<Window>,
  low: [u8; 3],
  widths: [Width; 3],
) -> u8 {
  proved require are_squares(squares, window), low[0] <= 197, low[1] <= 197, low[2] <= 197
  claim every i in 0..8, j in 0..8, k in 0..8 {
    if is_set(window, i, j, k)
        and low[0] >> 5 <= i <= (low[0] + widths[0]) >> 5
        and low[1] >> 5 <= j <= (low[1] + widths[1]) >> 5
        and low[2] >> 5 <= k <= (low[2] + widths[2]) >> 5 {
      has_bit(result, i)
    }
  }

  [x, y, z] = low
  bits = bits_from[Int(x >> 5)] & bits_up_to[Int((x + widths[0]) >> 5)]
  (lower, upper) = ((y >> 2) & 56, ((y + (widths[1] - 32)) >> 2) & 56)
  (near, far) = (z >> 5, (z + (widths[2] - 32)) >> 5)
  spec (bottom, top) = (Int(y) >> 5, (Int(y) + widths[1] - 32) >> 5)
  prove every i in 0..8 { has_bit(bits, i) == (x >> 5 <= i <= (x + widths[0]) >> 5) }
  prove lower | near == 8 * bottom + near
    and lower | far == 8 * bottom + far
    and upper | near == 8 * top + near
    and upper | far == 8 * top + far
  (a, b, c, d) = (
    squares[Int(lower | near)],
    squares[Int(lower | far)],
    squares[Int(upper | near)],
    squares[Int(upper | far)],
  )
  prove every i in 0..8 {
    has_bit(bits & (a | b | c | d), i)
      == (has_bit(bits, i) and (has_bit(a, i) or has_bit(b, i) or has_bit(c, i) or has_bit(d, i)))
  }

  bits & (a | b | c | d)
}
