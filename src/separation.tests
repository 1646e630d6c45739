import random
import ./model { overlap, overlap_along, random_placed, to_point }

test "the push is the shortest that parts two boxes" (seed: u32) {
  var rng = random.new(seed)
  (a, b) = (random_placed(edit rng, 6), random_placed(edit rng, 6))
  separator = Separator.new(transform.Transforms.new(a.pose(), b.pose()).second_in_first)
  push = separator.shortest_push(
    Block { low: [0; 3], size: [u16(a.size[0]), u16(a.size[1]), u16(a.size[2])] },
    Block { low: [0; 3], size: [u16(b.size[0]), u16(b.size[1]), u16(b.size[2])] },
  )
  [x, y, z] = separator.direction(push.way)
  direction = to_point(fixed.combine(a.pose().axes, [x, y, z]))

  (first, second) = (a.cuboid([0; 3], a.size), b.cuboid([0; 3], b.size))
  distance = F64(push.distance) / 65_536.0

  // If there's a gap, it only has to be found, and may be wider across two edges that count as
  // parallel.
  expect (max(overlap(first, second), 0.0) - max(distance, 0.0)).abs() < 0.001
  expect (
    overlap_along(first, second, model.add([0.0; 3], direction, 1.0 / 16_384.0)) - distance
  ).abs() < 0.001
}
