// Places a cell's cube in another body's grid, and clips all of its edges to a block there at once.
//
// The floats here hold integers and short fractions, so each sum is exact. Where a quotient or a
// product isn't, a fused multiply-add gives the sign of its error. So the answers are those of
// integer arithmetic.

import masks
import ./brick { Bit, Brick }
import ./cover { Solid }
import ./fixed { half, one, round_fine }
import ./frame { Frame }
import ./lanes { Lanes, greater, lesser }

// Surfaces that are this close count as touching, so that rounding can't part two that are flush.
pub const tolerance = 8

const side = F32(one)

// Four points, each in lanes for x, y and z and one that's unused. A coordinate is in fixed point,
// and is `whole` plus `fraction`, rounded down. Cells that share a vertex get exactly the same
// answer for it, so no touch can slip between two pieces of one edge.
pub type Points { whole: Lanes, fraction: Lanes }

// `steps` are the cube's sides, `square` goes from its first vertex to the four whose z is 0, and
// `center` to its center. A cube reaches the cell before its center's if the center's place in that
// cell is under `reach_limits`' first point, and the cell after if it's not under the second.
pub type Placement { steps: [Points; 3], square: Points, center: Points, reach_limits: Lanes }

// A cube, in the 3 by 3 by 3 cells around its center. They begin at `first`, and it reaches those
// in `reached`. The vertex at x, y and z is point x + 2 * y of `vertices[z]`.
pub data Cube { vertices: [Lanes; 2], first: [Near; 4], reached: Brick }

// A cell's position in a window, or just before it.
pub type Near = i32 where -1 <= it < 8

// A bit for each edge. Four run along x, then four along y and four along z.
pub type EdgeSet = u16

// Where the edges' two ends are on each axis.
pub type Edges { ends: [[Lanes; 3]; 2] }

// How far the edges' two ends are outside a block on each axis.
pub data Clipped { overhangs: [[Lanes; 3]; 2], is_outside: [EdgeSet; 2], may_meet: EdgeSet }

// Where each edge first meets a block from each of its ends, if it does. Each axis has 16 lanes for
// one end and 16 for the other. They're in fixed point, from the first cell's first corner.
pub data Entries { points: [[Inside; 32]; 3], does_meet: [EdgeSet; 2] }

pub type Inside = i32 where 0 <= it <= 3 * one

// The vertex at each end of each edge.
pub const edge_ends: [[Vertex; 16]; 2] = [
  [0, 4, 2, 6, 0, 1, 4, 5, 0, 2, 1, 3, 0, 0, 0, 0],
  [1, 5, 3, 7, 2, 3, 6, 7, 4, 6, 5, 7, 0, 0, 0, 0],
]

pub type Vertex = u8 where it < 8

pub inline fn Placement.new(frame: Frame) -> Placement {
  (x, y, z) = (repeated(frame, 0), repeated(frame, 1), repeated(frame, 2))
  var square = Points { whole: [0; 16], fraction: [0; 16] }
  var center = Points { whole: [0; 16], fraction: [0; 16] }
  for k in 0..16 {
    square.whole[k] = x.whole[k] * x_of_point[k] + y.whole[k] * y_of_point[k]
    square.fraction[k] = x.fraction[k] * x_of_point[k] + y.fraction[k] * y_of_point[k]
    halved = (x.whole[k] + y.whole[k] + z.whole[k]) * 0.5
    center.whole[k] = halved.floor()
    center.fraction[k] =
      (x.fraction[k] + y.fraction[k] + z.fraction[k]) * 0.5 + (halved - halved.floor())
  }

  reach = [reach_on(frame, 0), reach_on(frame, 1), reach_on(frame, 2), 0]
  var reach_limits = [F32(0); 16]
  for k in 0..16 {
    reach_limits[k] = (x_of_point[k] * side - F32(reach[k % 4])).abs()
  }

  Placement { steps: [x, y, z], square, center, reach_limits }
}

const x_of_point: Lanes = [0, 0, 0, 0, 1, 1, 1, 1, 0, 0, 0, 0, 1, 1, 1, 1]
const y_of_point: Lanes = [0, 0, 0, 0, 0, 0, 0, 0, 1, 1, 1, 1, 1, 1, 1, 1]

// How far a cube extends from its center, with room for the tolerance and for rounding.
inline fn reach_on(frame: Frame, axis: Int) -> i32 {
  i32(round_fine(frame.width(axis) * half) + 2 * tolerance)
}

// A Direction has 14 more fractional bits than a position.
const extra = 1 << 14

inline fn repeated(frame: Frame, own: Int) -> Points {
  split([frame.axes[own][0], frame.axes[own][1], frame.axes[own][2], frame.axes[own][3]])
}

inline fn split(fine: [i32; 4]) -> Points {
  var whole = [F32(0); 16], fraction = [F32(0); 16]
  for k in 0..16 {
    whole[k] = F32(fine[k % 4] >> 14)
    fraction[k] = F32(fine[k % 4] & (extra - 1)) * (1.0 / F32(extra))
  }

  Points { whole, fraction }
}

// Where a vertex of the probe's grid is, from the first corner of a window that it's in.
pub inline fn corner_in_window(frame: Frame, vertex: [Int; 3], window: [Int; 3]) -> Points {
  (x, y, z) = (
    corner_on(frame, vertex, window, 0),
    corner_on(frame, vertex, window, 1),
    corner_on(frame, vertex, window, 2),
  )
  var points = split([i32(x & (extra - 1)), i32(y & (extra - 1)), i32(z & (extra - 1)), 0])
  whole = [i32(x >> 14), i32(y >> 14), i32(z >> 14), 0]
  for k in 0..16 { points.whole[k] = F32(whole[k % 4]) }
  points
}

inline fn corner_on(frame: Frame, vertex: [Int; 3], window: [Int; 3], axis: Int) -> Int {
  [x, y, z] = frame.axes
  (frame.origin[axis] - window[axis] * one) * extra
    + extra / 2
    + vertex[0] * x[axis]
    + vertex[1] * y[axis]
    + vertex[2] * z[axis]
}

const layer_numbers: [F32; 4] = [0, 1, 2, 3]

// The cube of one of a brick's cells, given the brick's first corner.
pub inline fn Placement.cube(self, corner: Points, bit: Bit) -> Cube {
  (i, j, l) = (layer_numbers[bit & 3], layer_numbers[(bit >> 2) & 3], layer_numbers[bit >> 4])
  var near = [F32(0); 16], far = [F32(0); 16], first = [F32(0); 16], in_cell = [F32(0); 16]
  for k in 0..16 {
    whole = l.mul_add(
      @steps[2].whole[k],
      j.mul_add(@steps[1].whole[k], i.mul_add(@steps[0].whole[k], corner.whole[k])),
    )
    fraction = l.mul_add(
      @steps[2].fraction[k],
      j.mul_add(@steps[1].fraction[k], i.mul_add(@steps[0].fraction[k], corner.fraction[k])),
    )
    center = whole + @center.whole[k] + (fraction + @center.fraction[k]).floor()
    first[k] = center.mul_add(1.0 / side, -1.0).floor()
    in_cell[k] = first[k].mul_add(-side, center - side)
    (square_whole, square_fraction) =
      (first[k].mul_add(-side, whole + @square.whole[k]), fraction + @square.fraction[k])
    near[k] = square_whole + square_fraction.floor()
    far[k] = square_whole + (@steps[2].whole[k] + (square_fraction + @steps[2].fraction[k]).floor())
  }

  var first_cell = [Near(0); 4]
  for k in 0..4 { first_cell[k] = i32(first[k].to_int_clamped(-1, 7)) }
  is_under = masks.bitmask_x16(k => in_cell[k] < @reach_limits[k])
  Cube {
    vertices: [near, far],
    first: first_cell,
    reached: reached_before[is_under & 7] & reached_after[(is_under >> 4) & 7],
  }
}

const reached_before = list_reached(is_under => (1 - is_under, 2))
const reached_after = list_reached(is_under => (0, 2 - is_under))

fn list_reached(layers: fn(Int) -> (Int, Int)) -> [Brick; 8] {
  var reached = [Brick.max_value(); 8]
  for bits in 0..8 {
    for axis in 0..3 {
      (first, last) = layers((bits >> axis) & 1)
      reached[bits] &= brick.layers(axis, first, last)
    }
  }

  reached
}

pub inline fn Cube.edges(self) -> Edges {
  Edges {
    ends: [
      [@ends_on(0, 0), @ends_on(0, 1), @ends_on(0, 2)],
      [@ends_on(1, 0), @ends_on(1, 1), @ends_on(1, 2)],
    ],
  }
}

inline fn Cube.ends_on(self, end: Int, axis: Int) -> Lanes {
  (near, far) = (@vertices[0], @vertices[1])
  var found = [F32(0); 16]
  for k in 0..16 {
    vertex = Int(edge_ends[end][k])
    found[k] = if vertex < 4 { near[4 * (vertex % 4) + axis] } else { far[4 * (vertex % 4) + axis] }
  }

  found
}

pub inline fn Edges.clip(self, block: Solid) -> Clipped {
  var overhangs = [[[F32(0); 16]; 3]; 2], same_side = [F32(0); 16]
  for axis in 0..3 {
    (low, high) = (block.low[axis] - F32(tolerance), block.high[axis] + F32(tolerance))
    for k in 0..16 {
      (start, end) = (@ends[0][axis][k], @ends[1][axis][k])
      (before, after) =
        (lesser(greater(start, low), high) - start, lesser(greater(end, low), high) - end)
      (overhangs[0][axis][k], overhangs[1][axis][k]) = (before.abs(), after.abs())
      same_side[k] = greater(same_side[k], before * after)
    }
  }

  Clipped {
    is_outside: [any_overhang(overhangs[0]), any_overhang(overhangs[1])],
    may_meet: masks.bitmask_x16(k => same_side[k] <= 0.0),
    overhangs,
  }
}

inline fn any_overhang(overhangs: [Lanes; 3]) -> EdgeSet {
  masks.bitmask_x16(k => overhangs[0][k] + overhangs[1][k] + overhangs[2][k] > 0.0)
}

pub inline fn Edges.entries(self, clipped: Clipped, block: Solid) -> Entries {
  // These are the shares of each edge that are outside the block at each end, in fixed point.
  var before = [F32(0); 16], after = [F32(0); 16]
  for axis in 0..3 {
    for k in 0..16 {
      length = greater((@ends[1][axis][k] - @ends[0][axis][k]).abs(), 1.0) * (1.0 / side)
      inverse = 1.0 / length
      before[k] = greater(before[k], quotient(clipped.overhangs[0][axis][k], length, inverse))
      after[k] = greater(after[k], quotient(clipped.overhangs[1][axis][k], length, inverse))
    }
  }

  var points = [[Inside(0); 32]; 3]
  for axis in 0..3 {
    (low, high) = (block.low[axis], block.high[axis])
    var from_start = [Inside(0); 16], from_end = [Inside(0); 16]
    for k in 0..16 {
      (start, end) = (@ends[0][axis][k], @ends[1][axis][k])
      length = (end - start).abs() * (1.0 / side)
      from_start[k] =
        onto(start + product(length, before[k].floor()).copysign(end - start), low, high)
      from_end[k] = onto(end - product(length, after[k].floor()).copysign(end - start), low, high)
    }

    for k in 0..32 {
      points[axis][k] = if k < 16 { from_start[k % 16] } else { from_end[k % 16] }
    }
  }

  Entries {
    points,
    does_meet: [
      masks.bitmask_x16(k => before[k].floor() + after[k] <= side),
      masks.bitmask_x16(k => after[k].floor() + before[k] <= side),
    ],
  }
}

// The exact quotient if it's an integer, and otherwise halfway between the two integers around it.
inline fn quotient(dividend: F32, divisor: F32, inverse: F32) -> F32 {
  nearest = (dividend * inverse).round_half_even()
  remainder = (-nearest).mul_add(divisor, dividend) * side
  nearest + lesser(greater(remainder, -0.5), 0.5)
}

// The exact product, rounded down.
inline fn product(a: F32, b: F32) -> F32 {
  nearest = (a * b).round_half_even()
  if a.mul_add(b, -nearest) < 0.0 { nearest - 1.0 } else { nearest }
}

// Moves a coordinate that's within the tolerance of a block onto it.
inline fn onto(at: F32, low: F32, high: F32) -> Inside {
  i32(lesser(greater(at, low), high).to_int_clamped(0, 3 * one))
}
