// Laws about the public calls, which `stet prove` proves for all of their arguments.

import ./voxeltouch {
  Body, BodyError, Cell, Motion, MotionError, Placement, Pose, PoseError, Quaternion, Vector,
}

// However two bodies came by the same cells, each cell has the same class in both.
pub proof fn history_changes_no_class(edited: Body, rebuilt: Body, cell: Cell) {
  require every other: Cell { edited.has(other) == rebuilt.has(other) }
  claim edited.class_of(cell) == rebuilt.class_of(cell)
}

// The claims of `filled_by` are proved for the closures that it's given, and this gives it one that
// can pick any cells.
pub fn filled_by_stores_what_it_is_told(size: [Int; 3], cells: Set<Cell>, cell: Cell) -> Bool
    fails BodyError {
  claim if succeeds { result }

  is_inside = 3.all_below(axis => 0 <= cell[axis] < size[axis])
  Body.filled_by(size, other => cells.has(other)).has(cell) == (is_inside and cells.has(cell))
}

// These three give the limits in numbers, and share no constant or check with the code.
pub fn a_body_in_range_is_made(size: [Int; 3], cell: Cell) -> Body fails BodyError {
  claim succeeds == every axis in 0..3 { 0 <= cell[axis] < size[axis] <= 4096 }

  Body.new(size, [cell])
}

pub fn a_pose_in_range_is_made(position: Vector, rotation: Quaternion, pivot: Vector) -> Pose
    fails PoseError {
  claim succeeds
    == ((every n in position { -(1 << 60) <= n <= 1 << 60 })
      and (every n in pivot { -(1 << 28) <= n <= 1 << 28 })
      and (rotation.w != 0 or rotation.x != 0 or rotation.y != 0 or rotation.z != 0))

  Pose.new(position, rotation, pivot)
}

pub fn a_motion_in_range_is_made(start: Placement, end: Placement, pivot: Vector) -> Motion
    fails PoseError | MotionError {
  claim succeeds
    == ((every n in start.position { -(1 << 60) <= n <= 1 << 60 })
      and (every n in end.position { -(1 << 60) <= n <= 1 << 60 })
      and (every k in 0..3 { -(1 << 28) <= end.position[k] - start.position[k] <= 1 << 28 })
      and (every n in pivot { -(1 << 28) <= n <= 1 << 28 })
      and start.rotation != Quaternion { w: 0 }
      and end.rotation != Quaternion { w: 0 })

  Motion.new(start, end, pivot)
}
