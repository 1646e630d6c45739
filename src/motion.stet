// How a body moves through one frame.

import ./fixed { Vector, minus, one }
import ./grid { max_side }
import ./pose { Pose, PoseError, Quaternion, is_within, max_coordinate }
import ./space { Real }

// A moment is this fine because the fastest cells move about 2^17 cells in a frame.
const moment_bits = 32

pub const last_moment = 1 << moment_bits

// A moment of the frame, in fixed point.
pub type Instant = Int where 0 <= it <= last_moment

// The furthest that a pivot may travel along each axis.
const max_travel = 4096 * one

pub type MotionError = move_too_long

pub MotionError is Shown {
  fn text(self) -> Text {
    "a pivot can travel up to {max_travel / one} cells along each axis"
  }
}

// What a pose is made from, along with a pivot.
pub data Placement { position: Vector, rotation: Quaternion = Quaternion {} }

// A quaternion's w, x, y and z, scaled to a length of `unit`, or a hair less.
type Versor = [VersorPart; 4]
type VersorPart = Int where -unit <= it <= unit

const unit = 1 << 30

// `versors` are the two rotations, with signs that make the way between them the shorter one.
pub type Motion {
  pub readonly start: Placement,
  pub readonly end: Placement,
  pub readonly pivot: Vector,
  versors: [Versor; 2],
}
  claim is_posed(@start, @pivot) and is_posed(@end, @pivot)
  claim every k in 0..3 { (@end.position[k] - @start.position[k]).abs() <= max_travel }

spec fn is_posed(placement: Placement, pivot: Vector) -> Bool {
  is_within(placement.position, max_coordinate)
    and is_within(pivot, max_side * one)
    and placement.rotation != Quaternion { w: 0 }
}

// The pivot moves steadily in a straight line, and the body turns about it the shorter way.
pub fn Motion.new(start: Placement, end: Placement, pivot: Vector = [0, 0, 0]) -> Motion
    fails PoseError | MotionError {
  claim if succeeds {
    result.start == start and result.end == end and result.pivot == pivot
  }

  _ = Pose.new(start.position, start.rotation, pivot)
  _ = Pose.new(end.position, end.rotation, pivot)
  if not is_within(minus(end.position, start.position), max_travel) {
    fail MotionError.move_too_long
  }

  (first, last) = (versor_of(start.rotation), versor_of(end.rotation))
  nearer = if is_longer_way(start.rotation, end.rotation) { negated(last) } else { last }
  Motion { start, end, pivot, versors: [first, nearer] }
}

// Quaternions that differ only in scale give exactly the same versor.
fn versor_of(rotation: Quaternion) -> Versor {
  proved require rotation != Quaternion { w: 0 }

  parts = [Int(rotation.w), Int(rotation.x), Int(rotation.y), Int(rotation.z)]
  largest = max(max(parts[0].abs(), parts[1].abs()), max(parts[2].abs(), parts[3].abs()))
  [w, x, y, z] = divided(parts, largest)
  divided([w, x, y, z], (w * w + x * x + y * y + z * z).isqrt())
}

inline fn divided(parts: [Int; 4], divisor: Int) -> Versor {
  proved require 1 <= divisor <= 1 << 31, every part in parts { part.abs() <= divisor }

  [w, x, y, z] = parts
  [w * unit / divisor, x * unit / divisor, y * unit / divisor, z * unit / divisor]
}

inline fn negated(v: Versor) -> Versor { [-v[0], -v[1], -v[2], -v[3]] }

// Whether the straight way from one quaternion to another is more than a half turn. For exactly a
// half turn, it's whether the axis points backward on the first of x, y and z that it has a part
// on.
fn is_longer_way(from: Quaternion, to: Quaternion) -> Bool {
  (w, x, y, z) = (i128(from.w), i128(from.x), i128(from.y), i128(from.z))
  turn = (
    w * to.w + x * to.x + y * to.y + z * to.z,
    w * to.x - x * to.w + y * to.z - z * to.y,
    w * to.y - y * to.w + z * to.x - x * to.z,
    w * to.z - z * to.w + x * to.y - y * to.x,
  )
  turn < (i128(0), i128(0), i128(0), i128(0))
}

// Where the pivot is at a moment, and which way the body is turned.
pub fn Motion.at(self, moment: Instant) -> Placement {
  claim moment != 0 or result == @start
  claim moment != last_moment or result == @end
  claim is_posed(result, @pivot)

  // The pivot is on a straight line at a steady speed, to the nearest integer.
  claim every k in 0..3 {
    (
      (result.position[k] - @start.position[k]) * last_moment
        - (@end.position[k] - @start.position[k]) * moment
    ).abs() <= last_moment / 2
  }

  if moment == 0 { return @start }
  if moment == last_moment { return @end }
  (from, to) = (@start.position, @end.position)
  Placement {
    position: [
      between(from[0], to[0], moment),
      between(from[1], to[1], moment),
      between(from[2], to[2], moment),
    ],
    rotation: @rotation_at(moment),
  }
}

// A blend of two quaternions turns about one axis, and needs no sines.
inline fn Motion.rotation_at(self, moment: Instant) -> Quaternion {
  claim result != Quaternion { w: 0 }

  // A versor is rounded, so it would nudge a body that isn't turning.
  [from, to] = @versors
  if from == to { return @start.rotation }
  blend = Quaternion {
    w: blended(from[0], to[0], moment),
    x: blended(from[1], to[1], moment),
    y: blended(from[2], to[2], moment),
    z: blended(from[3], to[3], moment),
  }

  if blend == Quaternion { w: 0 } {
    panic("the shorter way between two versors keeps far from 0")
  }

  blend
}

// It rounds toward 0, so a quaternion's sign changes no pose.
inline fn blended(from: VersorPart, to: VersorPart, moment: Instant) -> i32 {
  i32((from * (last_moment - moment) + to * moment) / last_moment)
}

// It rounds only the change, so a motion is the same anywhere in the world.
inline fn between(from: Int, to: Int, moment: Instant) -> Int {
  proved require (to - from).abs() <= max_travel
  claim min(from, to) <= result <= max(from, to)
  claim ((result - from) * last_moment - (to - from) * moment).abs() <= last_moment / 2

  from + (((to - from) * moment + last_moment / 2) >> moment_bits)
}

// The pose that `at` describes.
pub fn Motion.pose_at(self, moment: Instant) -> Pose {
  claim result == Pose.new(@at(moment).position, @at(moment).rotation, @pivot)

  Placement { position, rotation } = @at(moment)
  Pose.new(position, rotation, @pivot) catch _ { never }
}

// How far the pivot moves in the frame.
internal inline fn Motion.travel(self) -> Real {
  space.in_cells(minus(@end.position, @start.position))
}

// The fastest that the body turns, in radians a frame, which is at the middle. A point that's a
// cell from the axis never accelerates by more than the square of this.
internal inline fn Motion.top_rate(self) -> F64 {
  [from, to] = @versors
  var apart = 0.0, together = 0.0
  for k in 0..4 {
    apart += F64(to[k] - from[k]) * F64(to[k] - from[k])
    together += F64(to[k] + from[k]) * F64(to[k] + from[k])
  }

  4.0 * (apart / together).sqrt()
}

// The velocity of the part of the body that's at a point of the world, in cells a frame.
internal fn Motion.velocity(self, moment: Instant, point: Vector) -> Real {
  [from, to] = @versors
  (a, b) = (space.floats_of([from[1], from[2], from[3]]), space.floats_of([to[1], to[2], to[3]]))
  axis = space.sum(
    space.difference(space.scaled(b, F64(from[0])), space.scaled(a, F64(to[0]))),
    space.cross(a, b),
  )

  var norm = 0.0
  for k in 0..4 {
    part = F64(blended(from[k], to[k], moment))
    norm += part * part
  }

  pivot = @at(moment).position
  var arm = [0.0; 3]
  for k in 0..3 { arm[k] = F64(i128(point[k]) - pivot[k]) / F64(one) }
  space.sum(@travel(), space.cross(space.scaled(axis, 2.0 / norm), arm))
}

// How far from the pivot a grid of this size reaches.
internal inline fn Motion.radius(self, size: [Int; 3]) -> F64 {
  var corner = space.in_cells(@pivot)
  for k in 0..3 { corner[k] = max(corner[k], F64(size[k]) - corner[k]) }
  space.length(corner)
}
