// Places a cell's cube in another body's grid, and finds which of its edges may meet a block there.

import ./brick { Axis, Bit, Brick, Layer }
import ./cover { Solid }
import ./fixed { fine_one, half, one, round_fine }
import ./grid { Coordinate }
import ./transform { Transform }
import ./window { Window }

// Surfaces that are this close count as touching, so that rounding can't part two that are flush.
pub const tolerance = 8

// A cube's vertex at x, y and z is number x + 2 * y + 4 * z.
pub type Vertex = u8 where it < 8

// A tip is one end of one edge, and its number is twice the edge's, plus 1 for the far end. Four
// edges run along x, then four along y and four along z. These are the tips' vertices.
pub const tips: [Vertex; 24] = [
  0, 1, 4, 5, 2, 3, 6, 7, 0, 2, 1, 3, 4, 6, 5, 7, 0, 4, 2, 6, 1, 5, 3, 7,
]

// A bit for each tip.
pub type TipSet = u32

// There are 24.
pub type Tips = TipSet where it < 1 << 24

// What all of a body's cubes share, on one of the other grid's axes and in a Direction's scale.
// `center` is that of the first cube, with half of a position's last bit added for rounding.
// `reach` is how far a cube extends from its center, with room for the tolerance and for rounding.
// `leads` are from a cell before the center to each vertex.
data Profile { leads: [Lead; 8], center: Center, reach: i32 }

type Lead = u32 where it < 2 * fine_one
type Center = Int where -(1 << 46) < it < 1 << 46

// Places any of one body's cubes in the other's grid.
pub type Placer { profiles: [Profile; 3], pub readonly transform: Transform }
  claim every axis in 0..3 { @profiles[axis].fits(@transform, axis) }

spec fn Profile.fits(self, transform: Transform, axis: Axis) -> Bool {
  (2 * @center - 2 * transform.low([0; 3], 1, axis) - transform.width(axis)).abs() <= 1 << 15
    and 0 <= 2 * @reach - transform.width(axis) <= (4 * tolerance + 2) << 14
}

// A cube, in the 3 by 3 by 3 cells around its center. They begin at `first`, and it reaches those
// in `reached`. On each axis, `vertices` has its vertices as measured from the first cell's first
// corner.
pub data Cube { vertices: [[Local; 8]; 3], first: [First; 3], reached: Brick }

// One of those cells, in the grid.
pub spec fn Cube.cell_at(self, bit: Bit) -> [Int; 3] {
  [@first[0] + (bit & 3), @first[1] + ((bit >> 2) & 3), @first[2] + (bit >> 4)]
}

pub type Local = i32 where 0 <= it < 4 * one
pub type First = i32 where -16 <= it < grid.max_side + 16

const far_sides: [[i32; 8]; 3] = [
  [0, -1, 0, -1, 0, -1, 0, -1],
  [0, 0, -1, -1, 0, 0, -1, -1],
  [0, 0, 0, 0, -1, -1, -1, -1],
]

pub simd fn Placer.new(transform: Transform) -> Placer {
  claim identical(result.transform, transform)

  Placer {
    profiles: [profile_on(transform, 0), profile_on(transform, 1), profile_on(transform, 2)],
    transform,
  }
}

inline fn profile_on(transform: Transform, axis: Axis) -> Profile {
  claim result.fits(transform, axis)

  (x, y, z) = (transform.axes[0][axis], transform.axes[1][axis], transform.axes[2][axis])
  to_center = (Int(x) + y + z) >> 1
  to_corner = i32(fine_one - to_center)
  var leads = [Lead(0); 8]
  for k in 0..8 {
    leads[k] =
      u32(to_corner + (x & far_sides[0][k]) + (y & far_sides[1][k]) + (z & far_sides[2][k]))
  }

  Profile {
    leads,
    center: (2 * Int(transform.origin[axis]) + 1) * (1 << 13) + to_center,
    reach: i32((round_fine(transform.width(axis) * half) + 2 * tolerance) << 14),
  }
}

pub inline fn Placer.cube(self, cell: [Coordinate; 3]) -> Cube {
  proved require every axis in 0..3 { is_near_grid(@transform, cell, axis) }
  claim cover.is_in_reach(result.reached)
  claim every bit: Bit {
    if bit == cover.middle or has_bit(result.reached, bit) {
      @transform.reaches(cell, 1, result.cell_at(bit))
    }
  }

  (x, y, z) = (@cube_on(cell, 0), @cube_on(cell, 1), @cube_on(cell, 2))
  Cube { vertices: [x.0, y.0, z.0], first: [x.1, y.1, z.1], reached: x.2 & y.2 & z.2 }
}

spec fn is_near_grid(transform: Transform, cell: [Int; 3], axis: Axis) -> Bool {
  every layer: Int {
    if transform.reaches_layer(cell, 1, axis, layer) { -8 <= layer < grid.max_side + 8 }
  }
}

// Cells that share a vertex get exactly the same answer for it, so no touch can slip between two
// pieces of one edge.
inline fn Placer.cube_on(self, cell: [Coordinate; 3], axis: Axis) -> ([Local; 8], First, Brick) {
  proved require is_near_grid(@transform, cell, axis)
  claim @transform.reaches_layer(cell, 1, axis, result.1 + 1)
  claim every bit in 0..64 {
    layer = (bit >> (2 * axis)) & 3
    if has_bit(result.2, bit) {
      layer < 3 and @transform.reaches_layer(cell, 1, axis, result.1 + layer)
    }
  }

  profile = @profiles[axis]
  [x, y, z] = @transform.axes
  center = profile.center + cell[0] * x[axis] + cell[1] * y[axis] + cell[2] * z[axis]
  prove @transform.reaches_layer(cell, 1, axis, center >> 30)
  in_cell = center & (fine_one - 1)
  var vertices = [Local(0); 8]
  for k in 0..8 { vertices[k] = i32((u32(in_cell) + profile.leads[k]) >> 14) }

  reached = brick.layers(
    axis,
    1 + ((in_cell - profile.reach) >> 63),
    2 + ((in_cell + profile.reach - fine_one) >> 63),
  )
  (vertices, i32((center >> 30) - 1), reached)
}

// Returns the tips that are outside a block, and those whose whole edge is beyond one of its sides.
pub inline fn Cube.tips_outside(self, block: Solid) -> (TipSet, TipSet) {
  both = @tips_beyond(block, 0) | @tips_beyond(block, 1) | @tips_beyond(block, 2)
  (u32.wrap(both), u32(both >> 32))
}

inline fn Cube.tips_beyond(self, block: Solid, axis: Axis) -> u64 {
  (low, high) = (block.low(axis), block.high(axis))
  var before: u8 = 0, after: u8 = 0
  for k in 0..8 {
    before |= if @vertices[axis][k] + tolerance < low { u8(1) << k } else { 0 }
  }

  for k in 0..8 {
    after |= if @vertices[axis][k] - tolerance > high { u8(1) << k } else { 0 }
  }

  tips_by_vertices[before] | tips_by_vertices[after]
}

// Whether some edge has both of its tips in a set.
pub inline fn has_whole_edge(set: TipSet) -> Bool { set & (set >> 1) & 0x55_5555 != 0 }

// The shortest move along one of the grid's axes that parts a cube from a block.
pub inline fn Placer.axis_overlap(self, placed: Cube, block: Solid) -> i32 {
  min(
    @overlap_on(placed, block, 0),
    min(@overlap_on(placed, block, 1), @overlap_on(placed, block, 2)),
  )
}

inline fn Placer.overlap_on(self, placed: Cube, block: Solid, axis: Axis) -> i32 {
  center = (placed.vertices[axis][0] + placed.vertices[axis][7]) >> 1
  half_width = (@profiles[axis].reach >> 14) - 2 * tolerance
  min(center - block.low(axis), block.high(axis) - center) + half_width
}

// For each set of vertices, their tips, and in the upper half the tips of the edges between them.
const tips_by_vertices = list_tips()

fn list_tips() -> [u64; 256] {
  var all = [u64(0); 256]
  for vertices in 0..256 {
    for tip in 0..24 {
      (has_this, has_other) = ((vertices >> tips[tip]) & 1, (vertices >> tips[tip ^ 1]) & 1)
      all[vertices] |= u64(has_this + ((has_this & has_other) << 32)) << tip
    }
  }

  all
}

// The tips of a cell's exposed edges, and the first tip of each of its exposed vertices.
pub data Exposure { edges: Tips = 0, vertices: Tips = 0 }

// The exposure of the cell that's one further along each axis than x, y and z of a window.
pub inline fn exposure_at(window: Window, x: Layer, y: Layer, z: Layer) -> Exposure {
  shift = x + 8 * z
  (below, beside, above) = (window[y] >> shift, window[y + 1] >> shift, window[y + 2] >> shift)
  exposures[exposure_index((below & 0x200) | (beside & 0x2_0502) | ((above & 0x200) << 15))]
}

// Where that puts a cell's neighbors: the one before it and the one after it, on each axis.
const neighbor_bits = [[8, 10], [9, 24], [1, 17]]

// The product brings the six neighbors' bits together.
inline fn exposure_index(neighbors: u64) -> Int { Int(((neighbors * 0x2004_4020) >> 26) & 63) }

const exposures = list_exposures()

fn list_exposures() -> [Exposure; 64] {
  var all = [Exposure {}; 64]
  for choice in 0..64 {
    var neighbors: u64 = 0
    for i in 0..6 {
      neighbors |= u64((choice >> i) & 1) << neighbor_bits[i / 2][i % 2]
    }

    edit exposure = all[exposure_index(neighbors)]
    for tip, vertex in tips {
      along = tip / 8
      if 3.all_below(axis => axis == along or is_open(neighbors, vertex, axis)) {
        exposure.edges |= TipSet(1) << tip
        if along == 0 and is_open(neighbors, vertex, 0) { exposure.vertices |= TipSet(1) << tip }
      }
    }
  }

  all
}

// Whether a cell lacks its neighbor on the same side as one of its vertices.
fn is_open(neighbors: u64, vertex: Vertex, axis: Axis) -> Bool {
  not brick.has(neighbors, neighbor_bits[axis][(vertex >> axis) & 1])
}
