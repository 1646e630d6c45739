// Chooses which of a body's cells to test against another body, by ruling out whole bricks.

import ./body { Block, Body }
import ./brick
import ./fixed { Vector, cell_at, half, minus, one, plus, times }
import ./pose { Pose }
import ./touch { Placement, Touch }

// Bounds are widened by far more than the tolerance and all rounding, so they rule out no touch.
const margin = one / 64

// Returns the touches of all the probe's corners and edges. Each pose is in the other body's grid.
pub fn find_touches(probe: Body, target: Body, probe_pose: Pose, target_pose: Pose) -> List<Touch> {
  halves = times(target.size, half)
  near_target =
    cells_around(target_pose.to_world(halves), target_pose.reach(halves), probe) else return []

  placement = Placement.new(probe_pose)
  brick_reach = probe_pose.reach([2 * one; 3])
  var touches = List<Touch>()
  probe.each_sharp_brick(near_target, (first, sharp) => {
    center = probe_pose.to_world(times(plus(first, [2; 3]), one))
    near_brick = cells_around(center, brick_reach, target) else return
    if target.has_only_empty_bricks(near_brick) { return }
    brick.each_cell(sharp, cell => {
      touch.add_touches(edit touches, probe, target, placement, plus(first, cell))
    })
  })

  touches
}

// The part of a body's grid that's within reach of a point, if any is.
inline fn cells_around(center: Vector, reach: Vector, body: Body) -> Block? {
  var low = cell_at(minus(minus(center, reach), [margin; 3]))
  var high = cell_at(plus(plus(center, reach), [margin + one; 3]))
  for axis in 0..3 {
    (low[axis], high[axis]) = (max(low[axis], 0), min(high[axis], body.size[axis]))
    if low[axis] >= high[axis] { return none }
  }

  Block { low, high }
}
