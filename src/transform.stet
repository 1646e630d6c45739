// Where one body's grid is in another's.

import ./brick { Axis }
import ./fixed { Direction, Vector, diagonal, fine_one, inner, is_unit, one }
import ./grid { max_side }
import ./pose { Pose }
import ./rotation { drift, is_rotation }

// A part of a Direction. Rounding can take it a little past fine_one.
pub type Fine = i32 where -fine_one - 64 <= it <= fine_one + 64

// Like a Pose, but it fills one vector. The fourth number of each row is 0.
pub type Transform { pub readonly axes: [[Fine; 4]; 3], pub readonly origin: [i32; 4] }
  claim every own in 0..3 {
    is_unit([@axes[own][0], @axes[own][1], @axes[own][2]], 1 << 37)
  }
  claim every axis in 0..3 {
    fine_one - 1024
      <= @axes[0][axis].abs() + @axes[1][axis].abs() + @axes[2][axis].abs()
      <= diagonal
  }

// Each of two bodies, in the other's grid.
pub data Transforms { second_in_first: Transform, first_in_second: Transform }

// No grid's diagonal is as long as two of its longest sides.
const max_offset = 4 * max_side * one

// Whether two poses are too far apart for any two bodies to touch.
pub inline fn are_far_apart(first: Pose, second: Pose) -> Bool {
  not pose.is_within(fixed.minus(second.origin, first.origin), max_offset)
}

pub inline fn Transforms.new(first: Pose, second: Pose) -> Transforms {
  require not are_far_apart(first, second)

  offset = fixed.minus(second.origin, first.origin)
  (x, y, z) =
    (axis_in(first, second.axes[0]), axis_in(first, second.axes[1]), axis_in(first, second.axes[2]))
  proof {
    rounded_projection_is_unit(first.axes, second.axes[0], [x[0], x[1], x[2]])
    rounded_projection_is_unit(first.axes, second.axes[1], [y[0], y[1], y[2]])
    rounded_projection_is_unit(first.axes, second.axes[2], [z[0], z[1], z[2]])
    rounded_projection_is_unit(second.axes, first.axes[0], [x[0], y[0], z[0]])
    rounded_projection_is_unit(second.axes, first.axes[1], [x[1], y[1], z[1]])
    rounded_projection_is_unit(second.axes, first.axes[2], [x[2], y[2], z[2]])
  }

  Transforms {
    second_in_first: Transform { axes: [x, y, z], origin: origin_in(first, offset) },
    first_in_second: Transform {
      axes: [[x[0], y[0], z[0], 0], [x[1], y[1], z[1], 0], [x[2], y[2], z[2], 0]],
      origin: origin_in(second, fixed.times(offset, -1)),
    },
  }
}

inline fn origin_in(other: Pose, offset: Vector) -> [i32; 4] {
  proved require pose.is_within(offset, max_offset)

  proof {
    // No axis is longer than a cell's diagonal, added up over x, y and z.
    fixed.unit_has_a_taxicab_length(other.axes[0])
    fixed.unit_has_a_taxicab_length(other.axes[1])
    fixed.unit_has_a_taxicab_length(other.axes[2])
  }

  [along(other.axes[0], offset), along(other.axes[1], offset), along(other.axes[2], offset), 0]
}

inline fn along(axis: Direction, offset: Vector) -> i32 {
  proved require pose.is_within(offset, max_offset),
    axis[0].abs() + axis[1].abs() + axis[2].abs() <= diagonal

  i32(fixed.round_fine(fixed.dot(axis, offset)))
}

inline fn axis_in(other: Pose, axis: Direction) -> [Fine; 4] {
  proved require is_unit(axis, drift), pose.is_within(axis, fine_one)
  claim every k in 0..3 { is_nearest(result[k], inner(other.axes[k], axis)) }

  proof {
    fixed.inner_is_small(other.axes[0], axis)
    fixed.inner_is_small(other.axes[1], axis)
    fixed.inner_is_small(other.axes[2], axis)
  }

  [x, y, z] = fixed.project(other.axes, axis)
  [i32(x), i32(y), i32(z), 0]
}

spec fn is_nearest(rounded: Int, exact: Int) -> Bool {
  (rounded * fine_one - exact).abs() <= fine_one / 2
}

// A rotation keeps an axis's length, but for rounding.
proof fn rounded_projection_is_unit(axes: [Direction; 3], v: Direction, seen: Direction) {
  require is_rotation(axes), is_unit(v, drift), every part in v { part.abs() <= fine_one }
  require every k in 0..3 {
    is_nearest(seen[k], inner(axes[k], v)) and seen[k].abs() <= fine_one + 64
  }

  claim is_unit(seen, 1 << 37)
  claim fine_one - 1024 <= seen[0].abs() + seen[1].abs() + seen[2].abs() <= diagonal

  (a, b, c) = (inner(axes[0], v), inner(axes[1], v), inner(axes[2], v))
  prove every i in 0..3, j in 0..3 {
    (skew(axes, i, j) * (v[i] * v[j])).abs() <= drift * (1 << 60)
  } by {
    fixed.product_is_small(skew(axes, i, j), drift, v[i] * v[j], 1 << 60)
  }

  // The squared length is that of `v`, but for the axes' skew.
  prove a * a + b * b + c * c
    == inner(v, v) * (1 << 60)
      + skew(axes, 0, 0) * (v[0] * v[0])
      + skew(axes, 1, 1) * (v[1] * v[1])
      + skew(axes, 2, 2) * (v[2] * v[2])
      + 2 * (
        skew(axes, 0, 1) * (v[0] * v[1]) + skew(axes, 0, 2) * (v[0] * v[2])
          + skew(axes, 1, 2) * (v[1] * v[2])
      )
  prove (a * a + b * b + c * c - (1 << 120)).abs() <= 10 * drift * (1 << 60)
  square_is_close(seen[0], a)
  square_is_close(seen[1], b)
  square_is_close(seen[2], c)
  fixed.unit_has_a_taxicab_length(seen)
}

// How far the dot product of two of a rotation's columns is from what it should be.
spec fn skew(axes: [Direction; 3], i: Int, j: Int) -> Int {
  require 0 <= i < 3, 0 <= j < 3

  axes[0][i] * axes[0][j]
    + axes[1][i] * axes[1][j]
    + axes[2][i] * axes[2][j]
    - if i == j { fine_one * fine_one } else { 0 }
}

proof fn square_is_close(rounded: Int, exact: Int) {
  require is_nearest(rounded, exact), rounded.abs() <= fine_one + 64
  claim (rounded * rounded * (1 << 60) - exact * exact).abs() <= 1 << 91

  fixed.product_is_small(
    rounded * fine_one - exact,
    fine_one / 2,
    rounded * fine_one + exact,
    1 << 62,
  )
}

// How wide a cube is on one of the other grid's axes, if its side is fine_one.
pub inline fn Transform.width(self, axis: Axis) -> Int {
  Int(@axes[0][axis]).abs() + Int(@axes[1][axis]).abs() + Int(@axes[2][axis]).abs()
}

// The low bound, on one of the other grid's axes and in a Direction's scale, of the cube that
// begins at a cell and has this many cells on a side.
pub spec fn Transform.low(self, cell: [Int; 3], side: Int, axis: Axis) -> Int {
  [x, y, z] = [@axes[0][axis], @axes[1][axis], @axes[2][axis]]
  @origin[axis] * (fine_one / one)
    + cell[0] * x
    + cell[1] * y
    + cell[2] * z
    + side * (min(x, 0) + min(y, 0) + min(z, 0))
}

// Cubes that are this close are never skipped. It's four times the tolerance.
pub const leeway = 32 * (fine_one / one)

// Whether such a cube comes within the leeway of one layer of the other grid's cells.
pub spec fn Transform.reaches_layer(
  self,
  cell: [Int; 3],
  side: Int,
  axis: Axis,
  layer: Int,
) -> Bool {
  low = @low(cell, side, axis)
  low - leeway < (layer + 1) * fine_one and layer * fine_one <= low + side * @width(axis) + leeway
}

// Whether the box that bounds it on the other grid's axes comes within the leeway of a cell there.
pub spec fn Transform.reaches(self, cell: [Int; 3], side: Int, other: [Int; 3]) -> Bool {
  @reaches_layer(cell, side, 0, other[0])
    and @reaches_layer(cell, side, 1, other[1])
    and @reaches_layer(cell, side, 2, other[2])
}
