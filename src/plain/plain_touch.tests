// Finds the touches of one cell, an edge at a time.

import ../body { Body, Cell }
import ../brick { Axis, Brick }
import ../fixed { Vector, combine, half, minus, one, plus, times }
import ./plain_cells { Block, window }
import ./plain_pose { Pose, unsigned }

// Surfaces that are this close count as touching, so that rounding can't part two that are flush.
pub const tolerance = 8

// `target_cell` is in the block of the target that was touched, as near to the probe's cell as any.
// The point is either a vertex of the probe, or a place where one of its edges leaves that block.
// `is_buried` means that the center of the probe's cell is inside the target.
pub data Touch {
  probe_cell: Cell,
  target_cell: Cell,
  block: Block,
  point: Vector,
  is_vertex: Bool,
  is_buried: Bool,
}

// Where the probe is in the target's grid. `reach` is how far one of its cells extends from its
// center on each of the target's axes, with room for the tolerance and for rounding.
pub data Placer { pose: Pose, reach: Vector }

// A window holds the 3 by 3 by 3 cells around this one, in the first three layers of a brick.
const middle = 1 + 4 + 16

// The middle cell of a window, and then the cells that share a face, an edge or a vertex with it.
const rings: [Brick; 4] = [0x0000_0020_0000, 0x0020_0252_0020, 0x0252_0505_0252, 0x0505_0000_0505]

pub fn Placer.new(pose: Pose) -> Placer {
  [x, y, z] = pose.axes
  reach = combine([unsigned(x), unsigned(y), unsigned(z)], [half; 3])
  Placer { pose, reach: plus(reach, [2 * tolerance; 3]) }
}

// Where a vertex of the probe's grid is. Cells that share the vertex get exactly the same answer,
// so no touch can slip between two pieces of one edge.
inline fn Placer.vertex(self, vertex: Cell) -> Vector { @pose.to_world(times(vertex, one)) }

inline fn Placer.center(self, cell: Cell) -> Vector {
  @pose.to_world(plus(times(cell, one), [half; 3]))
}

// Adds the touches of one corner or edge cell of the probe. With `every_tip`, its piece of each
// edge counts as ending in vertices.
pub fn add_touches(
  edit touches: List<Touch>,
  probe: Body,
  target: Body,
  placer: Placer,
  cell: Cell,
  every_tip: Bool,
) {
  center = placer.center(cell)
  first = minus(cell_at(center), [1; 3])
  if not 3.all_below(axis => -2 <= first[axis] < target.size[axis]) { return }
  nearby = window(target, first) & within_reach(minus(center, times(first, one)), placer.reach)
  if nearby == 0 { return }

  // The nearby cells are covered by a few solid blocks, since a seam between two cells isn't a
  // surface. Starting from the nearest cells gives a floor and a wall a block each, and each block
  // takes in the hidden cells where they meet.
  neighbors = window(probe, minus(cell, [1; 3]))
  is_buried = brick.has(nearby, middle)
  var uncovered = nearby
  for ring in rings {
    while uncovered & ring != 0 {
      seed = (uncovered & ring).trailing_zeros()
      solid = grow(Brick(1) << seed, nearby)
      uncovered &= ~solid
      block = Block {
        low: plus(first, brick.cell_of(solid.trailing_zeros())),
        high: plus(plus(first, brick.cell_of(solid.bit_width() - 1)), [1; 3]),
      }

      start = touches.size
      target_cell = plus(first, brick.cell_of(seed))
      each_point_in(block, placer, cell, neighbors, every_tip, (point, is_vertex) => {
        touch = Touch { probe_cell: cell, target_cell, block, point, is_vertex, is_buried }
        if not touches[start..].has(touch) { touches.push(touch) }
      })
    }
  }
}

// The cells of a window that a cube in its middle cell can reach.
inline fn within_reach(center: Vector, reach: Vector) -> Brick {
  low = cell_at(minus(center, reach))
  high = cell_at(plus(center, reach))
  brick.layers(0, low[0], high[0])
    & brick.layers(1, low[1], high[1])
    & brick.layers(2, low[2], high[2])
}

// Grows a block of a window's cells in each direction, for as long as it stays solid. A block that
// would leave the window lands in a fourth layer, which is empty, or falls off the end of the word.
inline fn grow(seed: Brick, filled: Brick) -> Brick {
  var block = seed
  for stride in strides {
    for _ in 0..2 {
      if (block <<% stride) & ~filled == 0 { block |= block <<% stride }
      if (block >> stride) & ~filled == 0 { block |= block >> stride }
    }
  }

  block
}

// Visits the exposed vertices of a cell that are in a block, and the points where its exposed edges
// leave the block. An edge that carries on into the next cell has nothing to report where it does.
inline fn each_point_in(
  block: Block,
  placer: Placer,
  cell: Cell,
  neighbors: Brick,
  every_tip: Bool,
  visit: fn(Vector, Bool),
) {
  for along in 0..3 {
    (across, up) = ((along + 1) % 3, (along + 2) % 3)
    for across_side in 0..2 {
      if not is_exposed(neighbors, across, across_side) { continue }
      for up_side in 0..2 {
        if not is_exposed(neighbors, up, up_side) { continue }
        var vertex = cell
        vertex[across] += across_side
        vertex[up] += up_side
        start = placer.vertex(vertex)
        vertex[along] += 1
        ends = [start, placer.vertex(vertex)]
        for side in 0..2 {
          if holds(block, ends[side]) {
            if every_tip or is_exposed(neighbors, along, side) {
              visit(nearest(block, ends[side]), true)
            }
          } else if entry(block, ends[side], ends[1 - side]) is some(point) {
            visit(nearest(block, point), false)
          }
        }
      }
    }
  }
}

// Whether a window's middle cell lacks its neighbor on side 0, before it, or side 1, after it.
inline fn is_exposed(neighbors: Brick, axis: Axis, side: Int) -> Bool {
  not brick.has(neighbors, middle + (2 * side - 1) * strides[axis])
}

inline fn holds(block: Block, point: Vector) -> Bool {
  3.all_below(
    axis => block.low[axis] * one - tolerance <= point[axis] <= block.high[axis] * one + tolerance
  )
}

inline fn nearest(block: Block, point: Vector) -> Vector {
  [
    point[0].clamp(block.low[0] * one, block.high[0] * one),
    point[1].clamp(block.low[1] * one, block.high[1] * one),
    point[2].clamp(block.low[2] * one, block.high[2] * one),
  ]
}

// Where a line segment first meets the block, if it does.
fn entry(block: Block, from: Vector, to: Vector) -> Vector? {
  // These are fractions of the way along the segment.
  var enters = 0, leaves = one
  for axis in 0..3 {
    (low, high) = (block.low[axis] * one - tolerance, block.high[axis] * one + tolerance)
    (start, end) = (from[axis], to[axis])
    if max(start, end) < low or min(start, end) > high { return none }
    (inner_start, inner_end) = (start.clamp(low, high), end.clamp(low, high))
    if inner_start != start {
      enters = max(enters, (inner_start - start) * one / (end - start))
    }

    if inner_end != end {
      leaves = min(leaves, (inner_end - start) * one / (end - start))
    }
  }

  if enters > leaves { return none }
  step = times(minus(to, from), enters)
  plus(from, [step[0] / one, step[1] / one, step[2] / one])
}

// The cell that a point is in.
fn cell_at(point: Vector) -> [Int; 3] { [point[0] >> 16, point[1] >> 16, point[2] >> 16] }

// How far apart the bits of two neighbors in a brick are, on each axis.
const strides: [Int; 3] = [1, 4, 16]
