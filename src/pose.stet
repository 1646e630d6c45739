// Where a body is, and which way it's turned.

import ./brick { Axis }
import ./fixed { Direction, Vector, combine, fine_one, minus, one, plus }
import ./grid { max_side }
import ./rotation as rotations { axes_of, is_rotation }

pub type Quaternion = rotations.Quaternion

// This leaves room to subtract two positions in 64 bits.
pub const max_coordinate = 1 << 60

const max_point = ((1 << 16) + max_side) * one

pub type PoseError = zero_quaternion | position_too_far | pivot_too_far

pub PoseError is Shown {
  fn text(self) -> Text {
    match self {
      :zero_quaternion => "a quaternion whose parts are all 0 isn't a rotation"
      :position_too_far => "a position has to be within {max_coordinate / one} cells of the origin"
      :pivot_too_far => "a pivot has to be within {max_side} cells of the grid's first corner"
    }
  }
}

// Where a grid's first corner can be in the world.
pub type Origin = Vector where is_within(it, 2 * max_coordinate)

// `origin` is where the grid's first corner is, and `axes` are the ways that its x, y and z point.
pub type Pose { pub readonly origin: Vector, pub readonly axes: [Direction; 3] }
  where is_within(axes[0], fine_one)
    and is_within(axes[1], fine_one)
    and is_within(axes[2], fine_one)
    and is_within(origin, 2 * max_coordinate)
  claim is_rotation(@axes)

// Turns a body about `pivot`, and puts that point at `position`. The pivot is in the body's own
// grid, and is usually its center of mass.
pub simd fn Pose.new(
  position: Vector,
  rotation: Quaternion = Quaternion {},
  pivot: Vector = [0, 0, 0],
) -> Pose fails PoseError {
  claim never panics
  claim succeeds
    == (is_within(position, max_coordinate)
      and is_within(pivot, max_side * one)
      and rotation != Quaternion { w: 0 })

  // Each part of each axis is the nearest integer to the true one, so floats can't change it.
  claim if succeeds { rotation.has_axes(result.axes) }

  if not is_within(position, max_coordinate) { fail :position_too_far }
  if not is_within(pivot, max_side * one) { fail :pivot_too_far }
  if rotation == Quaternion { w: 0 } { fail :zero_quaternion }
  axes = axes_of(rotation)
  proof rotations.axes_are_a_rotation(rotation, axes)
  Pose { origin: minus(position, combine(axes, pivot)), axes }
}

// Where a point of the body's grid is in the world. It has to be within 2^16 cells of the grid.
pub inline fn Pose.to_world(self, point: Vector) -> Vector {
  require is_within(point, max_point)

  plus(@origin, [@to_world_on(point, 0), @to_world_on(point, 1), @to_world_on(point, 2)])
}

inline fn Pose.to_world_on(self, point: Vector, k: Axis) -> Int {
  proved require is_within(point, max_point)
  claim result.abs() <= 2 * max_point

  [x, y, z] = [@axes[0][k], @axes[1][k], @axes[2][k]]
  proof {
    fixed.unit_has_a_taxicab_length([x, y, z])
    fixed.product_is_small(x, x.abs(), point[0], max_point)
    fixed.product_is_small(y, y.abs(), point[1], max_point)
    fixed.product_is_small(z, z.abs(), point[2], max_point)
  }

  prove (x * point[0] + y * point[1]).abs() <= fixed.diagonal * max_point
  fine: FinePoint = x * point[0] + y * point[1] + z * point[2]
  fixed.round_fine(fine)
}

type FinePoint = Int where -fixed.diagonal * max_point <= it <= fixed.diagonal * max_point
type Distance = Int where it >= 0

pub inline fn is_within(v: Vector, bound: Distance) -> Bool {
  -bound <= v[0] <= bound and -bound <= v[1] <= bound and -bound <= v[2] <= bound
}
