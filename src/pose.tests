import ./fixed { dot }
import ./plain/plain_pose

test "a quarter turn about z takes x to y exactly, at any scale" {
  scale = each(i32(1), -7, 46_341, i32.max_value(), i32.min_value())
  pose = Pose.new([0, 0, 0], Quaternion { w: scale, z: scale })
  expect pose.to_world([5, 0, 0]) == [0, 5, 0]
  expect pose.to_world([0, 5, 9]) == [-5, 0, 9]
}

test "a third of a turn about the diagonal takes x to y, y to z and z to x" {
  pose = Pose.new([0, 0, 0], Quaternion { w: 1, x: 1, y: 1, z: 1 })
  expect pose.to_world([1, 2, 3]) == [3, 1, 2]
}

test "any quaternion gives axes of unit length at right angles" (rotation: Quaternion) {
  if rotation == Quaternion { w: 0 } {
    expect Pose.new([0, 0, 0], rotation) fails :zero_quaternion
    return
  }

  axes = Pose.new([0, 0, 0], rotation).axes
  for i in 0..3 {
    for j in 0..3 {
      expect (dot(axes[i], axes[j]) / fine_one - Int(i == j) * fine_one).abs() <= 2
    }
  }
}

test "the pivot stays at the position" (x: i32, y: i32, z: i32) {
  pivot = [3 * one, 5, max_side * one]
  expect Pose.new([7, 8, -9], Quaternion { x, y, z }, pivot).to_world(pivot) == [7, 8, -9]
}

test "a point that's 2^16 cells beyond the largest grid can be placed, however that's turned" {
  pose = Pose.new([max_coordinate; 3], Quaternion { w: 2732, y: 1000, z: -1000 })
  expect pose.to_world([max_point; 3])[0] > max_coordinate + 17 * max_point / 10
}

test "positions and pivots are checked" {
  expect Pose.new([0, each(max_coordinate + 1, Int.min_value()), 0]) fails :position_too_far
  expect Pose.new([0, 0, 0], pivot: [max_side * one + 1, 0, 0]) fails :pivot_too_far
}

test "an error says what was wrong" {
  expect "{PoseError.zero_quaternion}" == "a quaternion whose parts are all 0 isn't a rotation"
  expect "{PoseError.position_too_far}"
    == "a position has to be within 17592186044416 cells of the origin"
  expect "{PoseError.pivot_too_far}"
    == "a pivot has to be within 4096 cells of the grid's first corner"
}

test "any quaternion gives the plain version's axes" (rotation: Quaternion) {
  if rotation == Quaternion { w: 0 } { return }
  expect Pose.new([0, 0, 0], rotation).axes == plain_pose.axes_of(rotation)
}

// Floats alone would round one of this rotation's parts the wrong way.
test "a part that's all but halfway between two integers is rounded as the plain version does" {
  rotation = Quaternion { w: 1_941_388_527, x: 417_440_152, y: 883_192_048, z: 757_398_533 }
  expect Pose.new([0, 0, 0], rotation).axes == plain_pose.axes_of(rotation)
}
