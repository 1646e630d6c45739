// Where a body is, and which way it's turned.

import ./fixed { Direction, Vector, combine, fine_one, minus, one, plus }
import ./grid { max_side }

// This leaves room to subtract two positions in 64 bits.
pub const max_coordinate = 1 << 60

// Only the ratios of the parts matter, so they can be in any fixed-point scale, and a quaternion
// that has drifted from unit length is as good as any. The default is no rotation.
pub data Quaternion { w: i32 = 1, x: i32 = 0, y: i32 = 0, z: i32 = 0 }

pub type PoseError = zero_quaternion | position_too_far | pivot_too_far

pub PoseError is Shown {
  fn text(self) -> Text {
    match self {
      :zero_quaternion => "a quaternion whose parts are all 0 isn't a rotation"
      :position_too_far => "a position has to be within {max_coordinate / one} cells of the origin"
      :pivot_too_far => "a pivot has to be within {max_side} cells of the grid's first corner"
    }
  }
}

// Where a grid's first corner can be in the world.
pub type Origin = Vector where is_within(it, 2 * max_coordinate)

// `origin` is where the grid's first corner is, and `axes` are the ways that its x, y and z point.
pub type Pose { pub readonly origin: Vector, pub readonly axes: [Direction; 3] }
  where is_within(axes[0], fine_one)
    and is_within(axes[1], fine_one)
    and is_within(axes[2], fine_one)
    and is_within(origin, 2 * max_coordinate)

// Turns a body about `pivot`, and puts that point at `position`. The pivot is in the body's own
// grid, and is usually its center of mass.
pub simd fn Pose.new(
  position: Vector,
  rotation: Quaternion = Quaternion {},
  pivot: Vector = [0, 0, 0],
) -> Pose fails PoseError {
  if not is_within(position, max_coordinate) { fail :position_too_far }
  if not is_within(pivot, max_side * one) { fail :pivot_too_far }
  if rotation == Quaternion { w: 0 } { fail :zero_quaternion }
  axes = axes_of(rotation)
  Pose { origin: minus(position, combine(axes, pivot)), axes }
}

// Where a point of the body's grid is in the world. It has to be within 2^16 cells of the grid.
pub inline fn Pose.to_world(self, point: Vector) -> Vector { plus(@origin, combine(@axes, point)) }

// The usual rotation matrix, divided by the quaternion's squared length. That normalizes it without
// a square root, and makes quarter turns exact. Each part is rounded to the nearest integer.
inline fn axes_of(rotation: Quaternion) -> [Direction; 3] {
  (w, x, y, z) = (F64(rotation.w), F64(rotation.x), F64(rotation.y), F64(rotation.z))
  scale = F64(fine_one) / (w * w + x * x + y * y + z * z)
  parts = [
    w * w + x * x - y * y - z * z,
    2.0 * (x * y + w * z),
    2.0 * (x * z - w * y),
    0.0,
    2.0 * (x * y - w * z),
    w * w - x * x + y * y - z * z,
    2.0 * (y * z + w * x),
    0.0,
    2.0 * (x * z + w * y),
    2.0 * (y * z - w * x),
    w * w - x * x - y * y + z * z,
    0.0,
  ]

  // The floats are out by less than 1e-5, so only a part that's all but halfway can round wrongly.
  var axes = [[0; 3]; 3], close_calls = 0
  for axis in 0..3 {
    var rounded = [i32(0); 4]
    for k in 0..4 {
      part = parts[4 * axis + k] * scale
      nearest = part.round_half_even()
      close_calls |= Int((part - nearest).abs() > 0.4999)
      rounded[k] = i32(nearest.to_int_clamped(-fine_one, fine_one))
    }

    axes[axis] = [rounded[0], rounded[1], rounded[2]]
  }

  if close_calls != 0 { exact_axes_of(rotation) } else { axes }
}

fn exact_axes_of(rotation: Quaternion) -> [Direction; 3] {
  (w, x, y, z) = (i128(rotation.w), i128(rotation.x), i128(rotation.y), i128(rotation.z))
  norm = w * w + x * x + y * y + z * z
  [
    scaled([w * w + x * x - y * y - z * z, 2 * (x * y + w * z), 2 * (x * z - w * y)], norm),
    scaled([2 * (x * y - w * z), w * w - x * x + y * y - z * z, 2 * (y * z + w * x)], norm),
    scaled([2 * (x * z + w * y), 2 * (y * z - w * x), w * w - x * x - y * y + z * z], norm),
  ]
}

fn scaled(v: [i128; 3], norm: i128) -> Direction {
  var direction = [0; 3]
  for axis, part in v {
    direction[axis] = Int((2 * part * fine_one + norm).floor_div(2 * norm))
  }

  direction
}

type Limit = Int where it >= 0

pub inline fn is_within(v: Vector, limit: Limit) -> Bool {
  -limit <= v[0] <= limit and -limit <= v[1] <= limit and -limit <= v[2] <= limit
}
