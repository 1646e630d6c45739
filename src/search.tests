import random
import ./cube { tolerance }
import ./fixed { half }
import ./grid { max_side }
import ./model { random_placed }
import ./plain/plain_contact
import ./plain/plain_pose
import ./pose { Pose, Quaternion }
import ./probing { touches_of }
import ./samples { solid }

fn expect_the_same(probe: Body, probe_pose: Pose, target: Body, target_pose: Pose) -> Size {
  touches = touches_of(probe, probe_pose, target, target_pose)
  in_target = plain_pose.Pose.of(probe_pose).seen_from(plain_pose.Pose.of(target_pose))
    else panic("they're near each other")
  unskipped = plain_contact.find_touches(probe, target, in_target)
  expect touches == unskipped
  touches.size
}

test "skipping bricks changes neither the touches nor their order" (seed: u32) {
  var rng = random.new(seed)
  (a, b) = (random_placed(edit rng, 14), random_placed(edit rng, 14))
  _ = expect_the_same(a.body(), a.pose(), b.body(), b.pose())
}

test "a touch across a hairline gap isn't skipped at the side of a brick or of the grid" {
  (axis, sign) = (each(0..3), each(-1, 1))
  probe = solid([4, 4, 4])
  target = Body.filled_by([each(8, 12); 3], cell => cell.all(n => 4 <= n < 8))
  var position = [4 * one; 3]
  position[axis] += sign * (4 * one + tolerance)
  expect expect_the_same(probe, Pose.new(position), target, Pose.new([0; 3])) > 0
}

test "nothing is skipped at the far end of the longest body" (x: i16, y: i16, z: i16) {
  pose = Pose.new([half; 3], Quaternion { w: 99, x, y, z }, [max_side * one, 0, 0])
  (rod, cube) = (solid([max_side, 1, 1]), solid([1, 1, 1]))
  expect expect_the_same(rod, pose, cube, Pose.new([0; 3])) > 0
  _ = expect_the_same(cube, Pose.new([0; 3]), rod, pose)
}
