import random
import ./body { Body }
import ./cube { tolerance }
import ./fixed { Vector, half }
import ./model { Placed, do_overlap, random_placed, to_point }
import ./plain/plain_touch
import ./pose { Pose }
import ./probing
import ./samples { solid }

fn touches_of(probe: Body, target: Body, pose: Pose) -> List<plain_touch.Touch> {
  probing.touches_of(probe, pose, target, Pose.new([0; 3]))
}

fn world_points(probe: Placed, target: Placed) -> List<Vector> {
  touches = probing.touches_of(probe.body(), probe.pose(), target.body(), target.pose())
  touches.map(touch => target.pose().to_world(touch.point))
}

test "a box on a floor touches it at its four lower vertices, and nowhere between them" {
  touches = touches_of(solid([5, 5, 5]), solid([9, 1, 9]), Pose.new([one + 7, one, half]))
  expect Set.of(touches.map(touch => touch.point)) == Set.of([
    [one + 7, one, half],
    [6 * one + 7, one, half],
    [one + 7, one, 5 * one + half],
    [6 * one + 7, one, 5 * one + half],
  ])
}

test "a gap wider than the tolerance isn't a touch" {
  cube = solid([1, 1, 1])
  expect not touches_of(cube, cube, Pose.new([0, one + tolerance, 0])).is_empty()
  expect touches_of(cube, cube, Pose.new([0, one + tolerance + 1, 0])).is_empty()
}

test "bodies that overlap always touch, and only at points that are in both" (seed: u32) {
  var rng = random.new(seed)
  (a, b) = (random_placed(edit rng, 5), random_placed(edit rng, 5))
  points = world_points(a, b) + world_points(b, a)
  if points.is_empty() { expect not do_overlap(a, b) }
  for cubes in [a.cubes(), b.cubes()] {
    expect points.all(point => cubes.any(cube => cube.distance(to_point(point)) < 0.0003))
  }
}
