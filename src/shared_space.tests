import random { Rng }
import ./cube { tolerance }
import ./fixed { Vector, times }
import ./model { random_rotation }
import ./pose { Pose, Quaternion }

fn random_extent(edit rng: Rng) -> Extent {
  sides = List.filled_by(3, _ => [1, 1 + rng.below(max_side), max_side, max_side][rng.below(4)])
  [sides[0], sides[1], sides[2]]
}

// A vertex of a box's grid, which is usually on an edge or a corner of the box.
fn random_vertex(edit rng: Rng, extent: Extent) -> [Int; 3] {
  parts = extent.map(side => [0, side, side, side, rng.below(side + 1)][rng.below(5)])
  [parts[0], parts[1], parts[2]]
}

fn any_rotation(edit rng: Rng) -> Quaternion {
  if rng.chance(0.3) { return random_rotation(edit rng) }
  parts = List.filled_by(3, _ => i32(rng.between(-100_000, 100_000)))
  Quaternion { w: i32(rng.between(1, 100_000)), x: parts[0], y: parts[1], z: parts[2] }
}

fn has_cells_at(region: Region, extent: Extent, vertex: [Int; 3]) -> Bool {
  3.all_below(axis => {
    region.first[axis] <= max(vertex[axis] - 1, 0)
      and region.last[axis] >= min(vertex[axis], extent[axis] - 1)
  })
}

// Floats are at their worst far from a grid's origin, and a lone shared point leaves them no room.
test "boxes of any size that share a point have the cells around it in their regions" (seed: u32) {
  var rng = random.new(seed)
  for _ in 0..200 {
    (a, b) = (random_extent(edit rng), random_extent(edit rng))
    (in_a, in_b) = (random_vertex(edit rng, a), random_vertex(edit rng, b))
    gap: Vector = [
      rng.between(-tolerance, tolerance),
      rng.between(-tolerance, tolerance),
      rng.between(-tolerance, tolerance),
    ]
    first = Pose.new([0; 3], any_rotation(edit rng), times(in_a, one))
    second = Pose.new(gap, any_rotation(edit rng), times(in_b, one))
    shared = find(a, b, Transforms.new(first, second))
    expect shared is some(SharedRegions { in_first, in_second })
      and has_cells_at(in_first, a, in_a)
      and has_cells_at(in_second, b, in_b)
  }
}
