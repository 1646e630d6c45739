// Poses, in wide integers alone.

import ../fixed { Direction, Vector, combine, fine_one, minus, one, plus, project }
import ../grid { max_side }
import ../pose { Quaternion }

pub data Pose { origin: Vector, axes: [Direction; 3] }

pub fn Pose.of(real: pose.Pose) -> Pose { Pose { origin: real.origin, axes: real.axes } }

pub fn Pose.to_world(self, point: Vector) -> Vector { plus(@origin, combine(@axes, point)) }

// Returns this pose as it would be if the other's grid were the world, or none if they're too far
// apart for any two bodies to touch.
pub fn Pose.seen_from(self, other: Pose) -> Pose? {
  offset = minus(@origin, other.origin)

  // No grid's diagonal is as long as two of its longest sides.
  if not is_within(offset, 4 * max_side * one) { return none }
  [x, y, z] = @axes
  Pose {
    origin: project(other.axes, offset),
    axes: [project(other.axes, x), project(other.axes, y), project(other.axes, z)],
  }
}

// The usual rotation matrix, divided by the quaternion's squared length. That normalizes it without
// a square root, and makes quarter turns exact.
pub fn axes_of(rotation: Quaternion) -> [Direction; 3] {
  (w, x, y, z) = (i128(rotation.w), i128(rotation.x), i128(rotation.y), i128(rotation.z))
  norm = w * w + x * x + y * y + z * z
  [
    scaled([w * w + x * x - y * y - z * z, 2 * (x * y + w * z), 2 * (x * z - w * y)], norm),
    scaled([2 * (x * y - w * z), w * w - x * x + y * y - z * z, 2 * (y * z + w * x)], norm),
    scaled([2 * (x * z + w * y), 2 * (y * z - w * x), w * w - x * x - y * y + z * z], norm),
  ]
}

fn scaled(v: [i128; 3], norm: i128) -> Direction {
  var direction = [0; 3]
  for axis, part in v {
    direction[axis] = Int((2 * part * fine_one + norm).floor_div(2 * norm))
  }

  direction
}

inline fn is_within(v: Vector, limit: Int) -> Bool { v.all(part => -limit <= part <= limit) }

pub fn unsigned(v: Vector) -> Vector { [v[0].abs(), v[1].abs(), v[2].abs()] }
