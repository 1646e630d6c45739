// Plain geometry in floats, by which the tests judge the package. It places, moves and compares
// cubes by itself. It calls the package only to make a test's inputs: a Body, a Pose or a Motion,
// and a body that stands at some height.

import random { Rng }
import ./body { Body, Cell }
import ./fixed
import ./motion { Instant, Motion, Placement, last_moment }
import ./pose { Pose, Quaternion }
import ./samples { all_cells, random_cells, random_size }

pub type Point = [F64; 3]

// A body in a pose, kept as it was given. The pivot is the middle of the grid.
pub data Placed { size: [Int; 3], cells: List<Cell>, position: [Int; 3], rotation: Quaternion }

// A box with a center, three axes and half its length along each.
pub data Cuboid { center: Point, axes: [Point; 3], halves: Point }

pub fn Placed.body(self) -> Body { Body.new(@size, @cells) }

pub fn Placed.pose(self) -> Pose { Pose.new(@position, @rotation, fixed.times(@size, 32_768)) }

pub fn Placed.cuboid(self, low: Cell, size: [Int; 3]) -> Cuboid {
  var offset = [0.0; 3], halves = [0.0; 3]
  for axis in 0..3 {
    halves[axis] = F64(size[axis]) / 2.0
    offset[axis] = F64(low[axis]) + halves[axis] - F64(@size[axis]) / 2.0
  }

  Cuboid {
    center: add(to_point(@position), rotate(@rotation, offset), 1.0),
    axes: [
      rotate(@rotation, [1.0, 0.0, 0.0]),
      rotate(@rotation, [0.0, 1.0, 0.0]),
      rotate(@rotation, [0.0, 0.0, 1.0]),
    ],
    halves,
  }
}

pub fn Placed.cubes(self) -> List<Cuboid> { @cells.map(cell => @cuboid(cell, [1, 1, 1])) }

// A body that fills its grid.
pub fn placed_box(size: [Int; 3], position: [Int; 3], rotation: Quaternion) -> Placed {
  Placed { size, cells: all_cells(size), position, rotation }
}

// Moves a body up or down, until its lowest vertex is at a height. It goes by the package's pose,
// so that the height is exact after that's rounded.
pub fn Placed.stood_at(self, height: Int) -> Placed {
  (pose, corners) = (@pose(), all_cells([2; 3]))
  vertices = @cells.flat_map(cell => corners.map(corner => fixed.plus(cell, corner)))
  heights = vertices.map(vertex => pose.to_world(fixed.times(vertex, 65_536))[1])
  lowest = heights.min() else panic("a body needs a cell to stand on")
  Placed { ..self, position: fixed.plus(@position, [0, height - lowest, 0]) }
}

// The same body in the same place, with this many more empty cells on both sides of its grid.
fn Placed.padded(self, margin: [Int; 3]) -> Placed {
  Placed {
    ..self,
    size: fixed.plus(@size, fixed.times(margin, 2)),
    cells: @cells.map(cell => fixed.plus(cell, margin)),
  }
}

// How far a point is outside a box, on its worst axis.
pub fn Cuboid.distance(self, point: Point) -> F64 {
  offset = add(point, @center, -1.0)
  var worst = 0.0
  for axis in 0..3 {
    worst = max(worst, inner(offset, @axes[axis]).abs() - @halves[axis])
  }

  worst
}

// How far the second box has to move along a unit vector to be clear of the first.
pub fn overlap_along(a: Cuboid, b: Cuboid, direction: Point) -> F64 {
  var overlap = inner(add(a.center, b.center, -1.0), direction)
  for axis in 0..3 {
    overlap += a.halves[axis] * inner(a.axes[axis], direction).abs()
    overlap += b.halves[axis] * inner(b.axes[axis], direction).abs()
  }

  overlap
}

// The shortest move that parts two boxes, which is negative if there's a gap between them.
pub fn overlap(a: Cuboid, b: Cuboid) -> F64 {
  var directions = List<Point>()
  directions.extend(a.axes)
  directions.extend(b.axes)
  for u in a.axes {
    for v in b.axes { directions.push(outer(u, v)) }
  }

  var least = F64.infinity()
  for direction in directions {
    length = inner(direction, direction).sqrt()
    if length < 1e-9 { continue }
    for sign in [1.0, -1.0] {
      least = min(least, overlap_along(a, b, add([0.0; 3], direction, sign / length)))
    }
  }

  least
}

// Whether any cell of one body overlaps any cell of the other.
pub fn do_overlap(a: Placed, b: Placed) -> Bool {
  others = b.cubes()
  a.cubes().any(cube => others.any(other => {
    offset = add(cube.center, other.center, -1.0)
    inner(offset, offset) <= 3.01 and overlap(cube, other) >= -1e-9
  }))
}

// The most that any cell of one body overlaps any cell of the other, or 0 if they're apart.
pub fn deepest_overlap(a: Placed, b: Placed) -> F64 {
  var deepest = 0.0
  if overlap(a.cuboid([0; 3], a.size), b.cuboid([0; 3], b.size)) <= 0.0 { return deepest }
  others = b.cubes()
  for cube in a.cubes() {
    for other in others {
      offset = add(cube.center, other.center, -1.0)
      if inner(offset, offset) < 3.0 { deepest = max(deepest, overlap(cube, other)) }
    }
  }

  deepest
}

pub fn to_point(v: [Int; 3]) -> Point {
  [F64(v[0]) / 65_536.0, F64(v[1]) / 65_536.0, F64(v[2]) / 65_536.0]
}

pub fn add(a: Point, b: Point, scale: F64) -> Point {
  [a[0] + scale * b[0], a[1] + scale * b[1], a[2] + scale * b[2]]
}

pub fn inner(a: Point, b: Point) -> F64 { a[0] * b[0] + a[1] * b[1] + a[2] * b[2] }

pub fn outer(a: Point, b: Point) -> Point {
  [a[1] * b[2] - a[2] * b[1], a[2] * b[0] - a[0] * b[2], a[0] * b[1] - a[1] * b[0]]
}

fn parts_of(rotation: Quaternion) -> (F64, Point) {
  (F64(rotation.w), [F64(rotation.x), F64(rotation.y), F64(rotation.z)])
}

fn rotate(rotation: Quaternion, v: Point) -> Point {
  (w, axis) = parts_of(rotation)
  add(v, outer(axis, add(outer(axis, v), v, w)), 2.0 / (w * w + inner(axis, axis)))
}

// Often a rotation that lines surfaces up, or nearly does, since those are the delicate ones.
pub fn random_rotation(edit rng: Rng) -> Quaternion {
  (w, spread) = [(1, 0), (1, 1), (100_000, 3), (1000, 30), (300, 1000), (300, 1000)][rng.below(6)]
  parts = List.filled_by(3, _ => i32(rng.below(2 * spread + 1) - spread))
  Quaternion { w: i32(w), x: parts[0], y: parts[1], z: parts[2] }
}

// A random shape near the origin, which is often a whole number of half cells from it.
pub fn random_placed(edit rng: Rng, longest: Int) -> Placed {
  size = random_size(edit rng, longest)
  step = if rng.chance(0.5) { 32_768 } else { 1 }
  offsets = List.filled_by(3, _ => (rng.below(longest * 32_768) - longest * 16_384) / step * step)
  Placed {
    size,
    cells: random_cells(edit rng, size),
    position: [offsets[0], offsets[1], offsets[2]],
    rotation: random_rotation(edit rng),
  }
}

// Two plates that cross at the origin, with slots along z that fit exactly and whose ends just
// meet. The level one is `height` thick and the upright one `width`, and each sticks out by `arm`.
pub fn slotted(width: Int, height: Int, arm: Int, rotation: Quaternion) -> (Placed, Placed) {
  var level = placed_box([width + 2 * arm, height, 2 * arm], [0; 3], rotation)
  var upright = placed_box([width, height + 2 * arm, 2 * arm], [0; 3], rotation)
  level.cells.retain(([x, _, z]) => z >= arm or not arm <= x < arm + width)
  upright.cells.retain(([_, y, z]) => z < arm or not arm <= y < arm + height)
  (level, upright)
}

// Their grids are the same, so that no rounding comes between them however they're turned.
pub fn random_slotted(edit rng: Rng) -> (Placed, Placed) {
  [width, height, arm] = random_size(edit rng, 4)
  (level, upright) = slotted(width, height, arm, random_rotation(edit rng))
  (level.padded([0, arm, 0]), upright.padded([arm, 0, 0]))
}

// A body in motion about the middle of its grid.
pub data Moving { size: [Int; 3], cells: List<Cell>, start: Placement, end: Placement }

// The body goes from where it is to a placement.
pub fn Placed.moving_to(self, end: Placement) -> Moving {
  Moving {
    size: @size,
    cells: @cells,
    start: Placement { position: @position, rotation: @rotation },
    end,
  }
}

// It goes by a step, without turning.
pub fn Placed.moving_by(self, step: [Int; 3]) -> Moving {
  @moving_to(Placement { position: fixed.plus(@position, step), rotation: @rotation })
}

pub fn Placed.still(self) -> Moving { @moving_by([0; 3]) }

pub fn Moving.body(self) -> Body { Body.new(@size, @cells) }
pub fn Moving.motion(self) -> Motion { Motion.new(@start, @end, fixed.times(@size, 32_768)) }

// Where README.md says that the body is at a moment.
pub fn Moving.at(self, moment: Instant) -> Placed {
  fraction = F64(moment) / F64(last_moment)
  [x, y, z] = fixed.minus(@end.position, @start.position)
  moved = [nearest(F64(x) * fraction), nearest(F64(y) * fraction), nearest(F64(z) * fraction)]
  position = fixed.plus(@start.position, moved)
  rotation = if moment == 0 {
    @start.rotation
  } else {
    blend(@start.rotation, @end.rotation, fraction)
  }

  Placed { size: @size, cells: @cells, position, rotation }
}

// The rotation that's some of the way along the straight line between two of unit length.
fn blend(from: Quaternion, to: Quaternion, fraction: F64) -> Quaternion {
  ((a, u), (b, v)) = (parts_of(from), parts_of(to))

  // These are the turn's quaternion. Its w is positive the shorter way, and its axis settles a tie.
  (cosine, axis) = (a * b + inner(u, v), add(add(outer(u, v), v, a), u, -b))
  sign = if (cosine, axis[0], axis[1], axis[2]) < (0.0, 0.0, 0.0, 0.0) { -1.0 } else { 1.0 }
  p = 1e9 * (1.0 - fraction) / (a * a + inner(u, u)).sqrt()
  q = 1e9 * sign * fraction / (b * b + inner(v, v)).sqrt()
  [x, y, z] = add(add([0.0; 3], u, p), v, q)
  Quaternion {
    w: i32(nearest(a * p + b * q)),
    x: i32(nearest(x)),
    y: i32(nearest(y)),
    z: i32(nearest(z)),
  }
}

fn nearest(x: F64) -> Int {
  x.round().to_int() else panic("the model's numbers are finite")
}

// The velocity at the first moment of the part of the body that's at a point, in cells a frame. A
// turn through some angle starts at twice the sine of half that angle.
pub fn Moving.first_velocity(self, point: Point) -> Point {
  (from, to) = (@at(0).cuboid([0; 3], @size), @at(last_moment).cuboid([0; 3], @size))
  middle = @at(last_moment / 2).cuboid([0; 3], @size)

  // The axis, times twice the sine of the angle that it has turned by the middle of the frame.
  var spin = [0.0; 3]
  for k in 0..3 { spin = add(spin, outer(from.axes[k], middle.axes[k]), 1.0) }
  add(add(to.center, from.center, -1.0), outer(spin, add(point, from.center, -1.0)), 1.0)
}

pub fn Moving.shifted(self, shift: [Int; 3]) -> Moving {
  Moving {
    ..self,
    start: Placement { ..@start, position: fixed.plus(@start.position, shift) },
    end: Placement { ..@end, position: fixed.plus(@end.position, shift) },
  }
}

// A random shape that's near the origin in the middle of the frame. It may move, turn, do both or
// do neither.
pub fn random_moving(edit rng: Rng, longest: Int) -> Moving {
  Placed { size, cells, position, rotation } = random_placed(edit rng, longest)
  reach = [0, 1, 4, 12][rng.below(4)]
  var step = [0; 3]
  for k in 0..3 {
    if rng.chance(0.7) { step[k] = rng.between(-reach * 65_536, reach * 65_536) }
  }

  Moving {
    size,
    cells,
    start: Placement { position: fixed.minus(position, step), rotation },
    end: Placement {
      position: fixed.plus(position, step),
      rotation: if rng.chance(0.4) { rotation } else { random_rotation(edit rng) },
    },
  }
}

// Evenly spaced moments, from the first to the given one.
pub fn moments_until(last: Instant, steps: Int) -> List<Instant> {
  List.filled_by(steps + 1, i => last * i / steps)
}
