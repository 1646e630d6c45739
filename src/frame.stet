// Where one body's grid is in another's.

import ./fixed { fine_one, one }
import ./grid { max_side }
import ./pose { Pose }

// A part of a Direction. Rounding can take it a little past fine_one.
pub type Fine = i32 where -fine_one - 64 <= it <= fine_one + 64

// Like a Pose, but it fills one vector. The fourth number of each row is 0.
pub data Frame { axes: [[Fine; 4]; 3], origin: [i32; 4] }

// 0 is the first body of a pair, and 1 is the second.
pub type Role = Int where 0 <= it < 2

// Each of two bodies, in the other's grid.
pub data Frames { second_in_first: Frame, first_in_second: Frame }

// No grid's diagonal is as long as two of its longest sides.
const max_offset = 4 * max_side * one

// Whether two poses are too far apart for any two bodies to touch.
pub inline fn are_far_apart(first: Pose, second: Pose) -> Bool {
  not pose.is_within(fixed.minus(second.origin, first.origin), max_offset)
}

pub inline fn Frames.new(first: Pose, second: Pose) -> Frames {
  require not are_far_apart(first, second)

  offset = fixed.minus(second.origin, first.origin)
  [a, b, c] = fixed.project(first.axes, offset)
  [d, e, f] = fixed.project(second.axes, fixed.times(offset, -1))
  (x, y, z) = (axis_in(first, second, 0), axis_in(first, second, 1), axis_in(first, second, 2))
  Frames {
    second_in_first: Frame { axes: [x, y, z], origin: [i32(a), i32(b), i32(c), 0] },
    first_in_second: Frame {
      axes: [[x[0], y[0], z[0], 0], [x[1], y[1], z[1], 0], [x[2], y[2], z[2], 0]],
      origin: [i32(d), i32(e), i32(f), 0],
    },
  }
}

inline fn axis_in(first: Pose, second: Pose, axis: Int) -> [Fine; 4] {
  [x, y, z] = fixed.project(first.axes, second.axes[axis])
  [i32(x), i32(y), i32(z), 0]
}

// How wide a cube is on one of the other grid's axes, if its side is fine_one.
pub inline fn Frame.width(self, axis: Int) -> Int {
  Int(@axes[0][axis]).abs() + Int(@axes[1][axis]).abs() + Int(@axes[2][axis]).abs()
}
