import random { Rng }
import ./fixed { plus }
import ./model { Point, add, inner, random_rotation, to_point }

const here = Placement { position: [0; 3] }

fn turning(from: Quaternion, to: Quaternion) -> Motion {
  Motion.new(Placement { ..here, rotation: from }, Placement { ..here, rotation: to })
}

fn rescaled(q: Quaternion, n: i32) -> Quaternion {
  Quaternion { w: q.w * n, x: q.x * n, y: q.y * n, z: q.z * n }
}

fn random_moment(edit rng: Rng) -> Instant { rng.between(0, last_moment) }

test "the first and last moments give what was supplied" (from: Quaternion, to: Quaternion) {
  if [from, to].has(Quaternion { w: 0 }) { return }
  start = Placement { position: [7, -max_coordinate, 9], rotation: from }
  end = Placement { position: [-max_travel + 7, 5 - max_coordinate, 9], rotation: to }
  motion = Motion.new(start, end, [1, 2, 3])
  expect motion.at(0) == start and motion.at(last_moment) == end
  expect motion.pose_at(last_moment) == Pose.new(end.position, to, [1, 2, 3])

  // The moments next to those are no more than a hair from them.
  for (moment, beside) in [(0, 1), (last_moment, last_moment - 1)] {
    (a, b) = (motion.pose_at(moment), motion.pose_at(beside))
    expect 3.all_below(axis => is_within(minus(a.axes[axis], b.axes[axis]), 12))
  }
}

test "the pivot moves steadily, wherever it is in the world" {
  (from, pivot) = ([each(0, -(1 << 59)); 3], [one, 2 * one, 3 * one])
  end = Placement { position: plus(from, [400, -800, 0]), rotation: Quaternion { x: 3 } }
  motion = Motion.new(Placement { position: from }, end, pivot)
  expect motion.pose_at(last_moment / 4).to_world(pivot) == plus(from, [100, -200, 0])
}

test "a body that doesn't turn keeps its rotation exactly" {
  rotation = Quaternion { w: 7, x: -3, y: 5, z: 11 }
  expect turning(rotation, rescaled(rotation, each(1, -1, 9))).at(12_345).rotation == rotation
}

// The sine of the angle from one pose to another times the axis, and its cosine.
fn turn_between(from: Pose, to: Pose) -> (Point, F64) {
  var axis = [0.0; 3], trace = 0.0
  for k in 0..3 {
    (a, b) = (to_point(fixed.to_unit(from.axes[k])), to_point(fixed.to_unit(to.axes[k])))
    (axis, trace) = (add(axis, model.outer(a, b), 0.5), trace + inner(a, b))
  }

  (axis, (trace - 1.0) / 2.0)
}

test "a body turns on one axis, the shorter way" (seed: u32) {
  var rng = random.new(seed)
  motion = turning(random_rotation(edit rng), random_rotation(edit rng))
  (start, end) = (motion.pose_at(0), motion.pose_at(last_moment))
  (axis, _) = turn_between(start, motion.pose_at(last_moment / 2))
  var angle = 0.0
  for i in 0..8 {
    (step, cosine) =
      turn_between(motion.pose_at(i * last_moment / 8), motion.pose_at((i + 1) * last_moment / 8))
    expect model.outer(step, axis).all(part => part.abs() < 1e-4) and inner(step, axis) > -1e-4
    angle += inner(step, step).sqrt().atan2(cosine)
  }

  (whole, cosine) = turn_between(start, end)
  expect (angle - inner(whole, whole).sqrt().atan2(cosine)).abs() < 1e-3
}

test "a body is where the model in floats puts it" (seed: u32) {
  var rng = random.new(seed)
  for _ in 0..20 {
    (moving, moment) = (model.random_moving(edit rng, 3), random_moment(edit rng))
    (found, expected) = (moving.motion().pose_at(moment), moving.at(moment).pose())
    expect is_within(minus(found.origin, expected.origin), 2)
    expect 3.all_below(axis => is_within(minus(found.axes[axis], expected.axes[axis]), 32))
  }
}

test "a quarter turn is fastest in the middle of the frame" {
  (quarters, degrees) = each((1, 21.60), (2, 45.00), (3, 68.40))
  motion = turning(Quaternion {}, Quaternion { w: 1, z: 1 })
  Quaternion { w, x, y, z } = motion.at(quarters * last_moment / 4).rotation
  expect x == 0 and y == 0
  expect (2.0 * (F64(z) / F64(w)).atan().to_degrees() - degrees).abs() <= 0.01
}

test "the quaternions' scales and signs change no pose" (seed: u32) {
  var rng = random.new(seed)
  (from, to, moment) =
    (random_rotation(edit rng), random_rotation(edit rng), random_moment(edit rng))
  for (a, b) in [(1, -1), (-7, 3), (20_000, 1), (-1, -20_000)] {
    expect turning(rescaled(from, i32(a)), rescaled(to, i32(b))).pose_at(moment)
      == turning(from, to).pose_at(moment)
  }
}

test "a half turn goes counterclockwise about its axis, taken to point forward" {
  (a, b) = (each(i32(1), -1), each(i32(1), -1))
  for (from, to, halfway) in [
    (Quaternion {}, Quaternion { w: 0, z: 1 }, Quaternion { z: 1 }),
    (Quaternion { w: 0, z: 1 }, Quaternion {}, Quaternion { z: -1 }),
    (Quaternion {}, Quaternion { w: 0, y: 3, z: -4 }, Quaternion { w: 5, y: 3, z: -4 }),
    (Quaternion { w: 0, y: 1 }, Quaternion { w: 0, z: 1 }, Quaternion { w: 0, y: 1, z: 1 }),
  ] {
    found = turning(rescaled(from, a), rescaled(to, b)).pose_at(last_moment / 2)
    expect 3.all_below(k => is_within(minus(found.axes[k], Pose.new([0; 3], halfway).axes[k]), 8))
  }
}

test "a motion fails if it's too long, or if a pose would" {
  from = Placement { position: [-2050 * one, 9 * one, 9 * one] }
  _ = Motion.new(from, Placement { position: [2046 * one, 9 * one, 9 * one] })
  for position in [[2047 * one, 9 * one, 9 * one], [0, 0, 9 * one - max_travel - 1]] {
    expect Motion.new(from, Placement { position }) fails MotionError.move_too_long
  }

  zero = Placement { ..here, rotation: Quaternion { w: 0 } }
  far = Placement { position: [0, each(max_coordinate + 1, Int.min_value()), 0] }
  expect Motion.new(zero, here) fails PoseError.zero_quaternion
  expect Motion.new(here, zero) fails PoseError.zero_quaternion
  expect Motion.new(far, far) fails PoseError.position_too_far
  expect Motion.new(here, far) fails PoseError.position_too_far
  expect Motion.new(here, here, [max_side * one + 1, 0, 0]) fails PoseError.pivot_too_far
}

test "an error says how far a pivot can travel" {
  expect "{MotionError.move_too_long}" == "a pivot can travel up to 4096 cells along each axis"
}

test "a point's velocity is how fast it moves" (seed: u32) {
  var rng = random.new(seed)
  (motion, step) = (model.random_moving(edit rng, 3).motion(), last_moment / 1000)
  (moment, point) = (rng.between(step, last_moment - step), [9 * one, -5 * one, 20 * one])
  (before, after) = (motion.pose_at(moment - step), motion.pose_at(moment + step))
  moved = to_point(minus(after.to_world(point), before.to_world(point)))
  velocity = motion.velocity(moment, motion.pose_at(moment).to_world(point))
  expect add(velocity, moved, -500.0).all(part => part.abs() < 0.03)
}
