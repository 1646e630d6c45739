// Chooses which of a body's cells to test against another body. A sector's 64 bricks are ruled out
// together, and then the 64 cells of each brick that's left.
//
// The body whose cells are tested is the probe, and the other is the target.

import ./body { Body, Cell }
import ./brick { Brick }
import ./classes
import ./fixed { cell_at, half, minus, one, plus, times }
import ./pose { Pose }
import ./stencil { Stencil, low_bound, step_bits }
import ./window { Rows, brick_at, rows_of }

// Bounds are widened by far more than the tolerance and all rounding, so they rule out no touch.
const margin = one / 64

// A brick of the probe, and those of its corners and edges that come near the target's cells.
// `probe` is the window in which the brick begins at 1, 1, 1, and `target` has all that the brick
// can reach. `key` is the brick's x, y and z in 10 bits each.
pub data Hit { probe: Rows, target: Rows, cells: Brick, key: u32, target_start: [i32; 3] }

pub inline fn Hit.first_cell(self) -> Cell {
  [4 * (@key & 1023), 4 * ((@key >> 10) & 1023), 4 * ((@key >> 20) & 1023)]
}

// The target's cells from one on. Only those that the brick can reach mean anything.
pub inline fn Hit.target_brick(self, first: Cell) -> Brick {
  [x, y, z] = @target_start
  brick_at(@target, first[0] - x, first[1] - y, first[2] - z)
}

// Returns the bricks that may touch, in order of z, y and x. Each pose is in the other body's grid.
pub simd fn find_hits(probe: Body, target: Body, probe_pose: Pose, target_pose: Pose) -> List<Hit> {
  halves = times(target.size, half)
  (center, reach) = (target_pose.to_world(halves), plus(target_pose.reach(halves), [margin; 3]))
  (low, high) = (cell_at(minus(center, reach)), cell_at(plus(center, reach)))
  var first = [0; 3], last = [0; 3]
  for axis in 0..3 {
    first[axis] = max(low[axis], 0) >> 2
    last[axis] = min(high[axis], probe.size[axis] - 1) >> 2
  }

  if (first[0] > last[0]) | (first[1] > last[1]) | (first[2] > last[2]) { return [] }

  stencil = Stencil.new(probe_pose)
  var hits = List<Hit>()
  for z in (first[2] & ~3)..=last[2] by 4 {
    for y in (first[1] & ~3)..=last[1] by 4 {
      in_row =
        layers_between(2, first[2] - z, last[2] - z) & layers_between(1, first[1] - y, last[1] - y)
      for x in (first[0] & ~3)..=last[0] by 4 {
        sharp = probe.sharp_bricks([x >> 2, y >> 2, z >> 2])
          & in_row
          & layers_between(0, first[0] - x, last[0] - x)
        if sharp == 0 { continue }
        brick.each_cell(near_bricks(sharp, [x, y, z], target, probe_pose, stencil), place => {
          add_hit(edit hits, plus([x, y, z], place), probe, target, probe_pose, stencil)
        })
      }
    }
  }

  if not hits.is_sorted_by(hit => hit.key) { hits.sort_by_int(hit => hit.key) }
  hits
}

inline fn layers_between(axis: Int, first: Int, last: Int) -> Brick {
  brick.layers(axis, max(first, 0), min(last, 3))
}

// Which of some bricks of a sector come near any brick of the target that isn't empty.
inline fn near_bricks(
  bricks: Brick,
  first: [Int; 3],
  target: Body,
  pose: Pose,
  stencil: Stencil,
) -> Brick {
  var low = [0; 3]
  for axis in 0..3 {
    low[axis] = (brick_corner(pose, first, axis) + low_bound(pose, axis)) >> (30 - step_bits)
  }

  in_grid = bricks & stencil.within(low, times(target.size, 8))
  if in_grid == 0 { return 0 }
  in_grid & stencil.near_filled(low, rows_of(target.brick_window(whole(low))))
}

inline fn add_hit(
  edit hits: List<Hit>,
  place: [Int; 3],
  probe: Body,
  target: Body,
  pose: Pose,
  stencil: Stencil,
) {
  var low = [0; 3]
  for axis in 0..3 {
    low[axis] = (4 * brick_corner(pose, place, axis) + low_bound(pose, axis)) >> (30 - step_bits)
  }

  start = whole(low)
  if not 3.all_below(axis => -8 <= start[axis] < target.size[axis]) { return }
  reached = rows_of(target.cell_window(start))
  near = stencil.near_filled(low, reached)
  if near == 0 { return }

  around = probe.cells_around(times(place, 4))
  cells = near & brick_at(rows_of(classes.sharp_cells(around)), 1, 1, 1)
  if cells == 0 { return }
  hits.push(Hit {
    probe: rows_of(around),
    target: reached,
    cells,
    key: u32(place[0] + (place[1] << 10) + (place[2] << 20)),
    target_start: [i32(start[0]), i32(start[1]), i32(start[2])],
  })
}

// Where a brick's first corner is on one of the target's axes, if a brick's side is fine_one.
inline fn brick_corner(pose: Pose, place: [Int; 3], axis: Int) -> Int {
  [x, y, z] = pose.axes
  pose.origin[axis] * (1 << 12) + place[0] * x[axis] + place[1] * y[axis] + place[2] * z[axis]
}

inline fn whole(steps: [Int; 3]) -> [Int; 3] {
  [steps[0] >> step_bits, steps[1] >> step_bits, steps[2] >> step_bits]
}
