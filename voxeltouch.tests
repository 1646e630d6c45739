import random { Rng }
import ./src/model { Placed, random_moving, random_placed }
import ./src/plain/plain_contact
import ./src/plain/plain_pose
import ./src/plain/plain_trim
import ./src/samples { crate, solid, up }

test "a box on a floor rests on its four lower vertices, at any heading" (turn: i16) {
  pose = Pose.new([16 * one, 2 * one - 500, 16 * one], Quaternion { w: 300, y: turn })
  found = contacts(solid([32, 2, 32]), Pose.new([0; 3]), solid([9, 5, 3]), pose)
  vertices = [[0, 0, 0], [9 * one, 0, 0], [0, 0, 3 * one], [9 * one, 0, 3 * one]]
  expect Set.of(found.map(c => c.point)) == Set.of(vertices.map(vertex => pose.to_world(vertex)))
  expect found.all(c => c.depth == 500 and c.normal == up)
}

test "a stack of equal boxes rests on four vertices, however it's turned" (x: i16, y: i16, z: i16) {
  (box, rotation) = (solid([6, 6, 6]), Quaternion { w: 100, x, y, z })
  lower = Pose.new([0; 3], rotation)
  found =
    contacts(box, lower, box, Pose.new(lower.to_world([0, 6 * one - each(0, 500), 0]), rotation))
  expect found.size == 4
  expect found.all(
    c => fixed.taxicab_length(fixed.minus(c.normal, lower.to_world([0, one, 0]))) <= 3
  )
}

test "an empty body, or one that's far away, touches nothing" {
  (cube, here) = (solid([2, 2, 2]), Pose.new([0; 3]))
  expect contacts(cube, here, Body.new([2, 2, 2], []), here).is_empty()
  expect contacts(cube, here, cube, Pose.new([each(3 * one, 1 << 30, 1 << 60); 3])).is_empty()
}

test "a cell that has broken off no longer touches" {
  var post = solid([1, 3, 1])
  (floor, here, above) = (solid([5, 1, 5]), Pose.new([0; 3]), Pose.new([2 * one, one, 2 * one]))
  post.remove([contacts(floor, here, post, above)[0].second_cell])
  expect contacts(floor, here, post, above).is_empty()
}

test "a rod that has broken in two is still one body, and a repeated edit does nothing" {
  var rod = solid([9, 1, 1])
  for _ in 0..2 { rod.remove([[4, 0, 0]]) }
  rod.add([[3, 0, 0]])
  expect not rod.has([4, 0, 0])
  expect [0, 3, 5, 8].all(x => rod.class_of([x, 0, 0]) == :corner)
  expect [1, 2, 6, 7].all(x => rod.class_of([x, 0, 0]) == :edge)

  y = 2 * one - one / 16
  found = contacts(solid([20, 2, 20]), Pose.new([0; 3]), rod, Pose.new([2 * one, y, 2 * one]))
  expect found.map(c => c.point).sorted()
    == [(2, 2), (2, 3), (11, 2), (11, 3)].map(((x, z)) => [x * one, y, z * one])
  expect found.all(c => c.depth == one / 16 and c.normal == up)
}

test "a crate's corner that's in one cell of another names that cell" {
  here = Pose.new([0; 3])
  rotation = Quaternion { w: 4, x: -2, y: 1, z: -4 }
  tilted = Pose.new([2 * one, 13 * one / 2, 11 * one / 4], rotation, [2 * one; 3])
  expect contacts(crate(), here, crate(), tilted).map(c => (c.first_cell, c.second_cell))
    == [([2, 3, 0], [3, 3, 0])]
  expect contacts(crate(), tilted, crate(), here).map(c => (c.second_cell, c.first_cell))
    == [([2, 3, 0], [3, 3, 0])]
}

test "the contacts don't depend on a body's history, or on where in the world the pair is" (
  seed: u32,
  shift: [i32; 3],
) {
  var rng = random.new(seed)
  (a, b) = (random_placed(edit rng, 7), random_placed(edit rng, 7))
  expected = contacts(a.body(), a.pose(), b.body(), b.pose())

  var carved = solid(a.size)
  carved.remove(samples.all_cells(a.size).filter(cell => not a.cells.has(cell)))
  far = fixed.times([shift[0], shift[1], shift[2]], 1 << 28)
  (far_a, far_b) = (
    Placed { ..a, position: fixed.plus(a.position, far) },
    Placed { ..b, position: fixed.plus(b.position, far) },
  )
  found = contacts(carved, far_a.pose(), Body.new(b.size, b.cells.reversed()), far_b.pose())
  expect found == expected.map(c => Contact { ..c, point: fixed.plus(c.point, far) })
}

// Replays and networked games rely on these exact numbers, so changing them is a breaking change.
// Only a ticket that calls for it may do that.
test "drawn poses give this version's pinned integers" {
  var rng = random.new(1), geometry: u64 = 0, everything: u64 = 0, count = 0
  for _ in 0..300 {
    (a, b) = (random_placed(edit rng, 8), random_placed(edit rng, 8))
    for c in contacts(a.body(), a.pose(), b.body(), b.pose(), 8) {
      count += 1
      mix(edit geometry, [c.point, c.normal, [c.depth; 3]])
      mix(edit everything, [c.point, c.normal, [c.depth; 3], c.first_cell, c.second_cell])
    }
  }

  expect "{count} {geometry.hex(16)}" == "1779 b2313510b26c563f"
  expect everything.hex(16) == "31873784c250e655"
}

// Sweeps those of 500 drawn pairs that start with a deep contact, or those that don't. Returns how
// many hit at the first moment, how many hit later, and a digest of the hits.
fn pinned_sweeps(start_deep: Bool) -> Text {
  var rng = random.new(1), digest: u64 = 0, counts = [0; 2]
  for _ in 0..500 {
    (a, b) = (random_moving(edit rng, 8), random_moving(edit rng, 8))
    at_start = contacts(a.body(), a.at(0).pose(), b.body(), b.at(0).pose())
    if at_start.any(c => c.depth > one / 8) != start_deep { continue }
    hit = sweep(a.body(), a.motion(), b.body(), b.motion()) else continue
    counts[Int(hit.moment > 0)] += 1
    mix(edit digest, [[hit.moment; 3], hit.first.position, hit.second.position])
    for c in hit.contacts { mix(edit digest, [c.point, c.normal, [c.depth; 3]]) }
  }

  "{counts[0]} {counts[1]} {digest.hex(16)}"
}

// Replays rely on the numbers in these two tests as well.
test "drawn motions that don't start deep give this version's pinned integers" {
  expect pinned_sweeps(start_deep: false) == "0 223 b60a3416fd58abde"
}

test "drawn motions that start deep give this version's pinned integers" {
  expect pinned_sweeps(start_deep: true) == "221 1 8b0310afe89454f1"
}

test "a hit has the contacts of its placements, and the limit doesn't change its moment" (
  seed: u32,
) {
  var rng = random.new(seed)
  (a, b) = (random_moving(edit rng, 6), random_moving(edit rng, 6))
  (first, second) = (a.body(), b.body())
  usual = sweep(first, a.motion(), second, b.motion()) else return
  first_pose = Pose.new(usual.first.position, usual.first.rotation, a.motion().pivot)
  second_pose = Pose.new(usual.second.position, usual.second.rotation, b.motion().pivot)
  expect usual.contacts == contacts(first, first_pose, second, second_pose)
  for limit in [1, 11] {
    expect sweep(first, a.motion(), second, b.motion(), limit)
      == Hit { ..usual, contacts: contacts(first, first_pose, second, second_pose, limit) }
  }
}

fn mix(edit digest: u64, parts: [Vector]) {
  for part in parts {
    for n in part {
      digest = (digest ^ u64.wrap(n)).rotate_left(5) *% 0x100_0000_01b3
    }
  }
}

fn expect_plain_answers(first: Body, first_pose: Pose, second: Body, second_pose: Pose) {
  all = plain_contact.find_all(
    first,
    plain_pose.Pose.of(first_pose),
    second,
    plain_pose.Pose.of(second_pose),
  )
  expect all_contacts(first, first_pose, second, second_pose) == all
  for limit in [1, 4, 11] {
    expect contacts(first, first_pose, second, second_pose, limit) == plain_trim.trim(all, limit)
  }
}

test "generated pairs get the plain version's contacts" (seed: u32) {
  set_time_limit(120s)
  var rng = random.new(seed)
  longest = [3, 8, 14, 22][rng.below(4)]
  (a, b) = (random_placed(edit rng, longest), random_placed(edit rng, longest))
  expect_plain_answers(a.body(), a.pose(), b.body(), b.pose())
}

// Puts a random vertex of a body's grid at the origin, give or take about the tolerance.
fn pose_on_vertex(edit rng: Rng, body: Body) -> Pose {
  position = [rng.between(-6, 6), rng.between(-6, 6), rng.between(-6, 6)]
  pivot = fixed.times(samples.random_cell(edit rng, body.size), one)
  Pose.new(position, model.random_rotation(edit rng), pivot)
}

test "pairs that meet within a hair get the plain version's contacts" (seed: u32) {
  var rng = random.new(seed)
  (a, b) = (random_placed(edit rng, 5).body(), random_placed(edit rng, 5).body())
  expect_plain_answers(a, pose_on_vertex(edit rng, a), b, pose_on_vertex(edit rng, b))
}

test "slotted plates that fit, or all but do, get the plain version's contacts" (seed: u32) {
  var rng = random.new(seed)
  (a, b) = model.random_slotted(edit rng)
  aside = [0, 12, 2000][rng.below(3)]
  step = [
    rng.between(-aside, aside),
    rng.between(-aside, aside),
    rng.below(2 * one) >> rng.below(14),
  ]
  pushed = Placed { ..b, position: Pose.new([0; 3], a.rotation).to_world(step) }
  expect_plain_answers(a.body(), a.pose(), b.body(), pushed.pose())
}

// A rod or a plate, with some cells broken off.
fn long_body(edit rng: Rng) -> Body {
  var size = [[max_side, 1, 1], [150, 3, 2], [70, 40, 1]][rng.below(3)]
  rng.shuffle(edit size)
  var long = solid(size)
  long.remove(List.filled_by([0, 3, 300][rng.below(3)], _ => samples.random_cell(edit rng, size)))
  long
}

test "long bodies get the plain version's contacts" (seed: u32) {
  set_time_limit(120s)
  var rng = random.new(seed)
  (a, b) = (long_body(edit rng), long_body(edit rng))
  expect_plain_answers(a, pose_on_vertex(edit rng, a), b, pose_on_vertex(edit rng, b))
}

// Low ground with a few towers, in a grid that's too wide to be searched to its full height.
fn wide_ground(edit rng: Rng) -> Body {
  size = [rng.between(65, 72), 12, rng.between(65, 72)]
  heights = List.filled_by(15 * 15, _ => if rng.chance(0.1) { rng.between(1, 12) } else { 1 })
  Body.filled_by(size, ([x, y, z]) => y < heights[x / 5 + 15 * (z / 5)])
}

test "a body on wide ground gets the plain version's contacts" (seed: u32) {
  set_time_limit(120s)
  var rng = random.new(seed)
  (ground, piece) = (wide_ground(edit rng), random_placed(edit rng, 9).body())
  [x, _, z] = samples.random_cell(edit rng, ground.size)
  top = 12.partition_point(y => ground.has([x, y, z]))
  ground_pose = Pose.new([0; 3], model.random_rotation(edit rng), fixed.times([x, top, z], one))
  pose = pose_on_vertex(edit rng, piece)
  if rng.chance(0.5) {
    expect_plain_answers(ground, ground_pose, piece, pose)
  } else {
    expect_plain_answers(piece, pose, ground, ground_pose)
  }
}

// The line across two such edges comes out a little longer than a unit.
test "boxes whose edges are all but parallel get the plain version's contacts" (seed: u32) {
  var rng = random.new(seed)
  (x, y, z) = (rng.between(-90, 90), rng.between(-1_000_000, 1_000_000), rng.between(-90, 90))
  heading = Quaternion { w: 1_000_000, y: i32(y) }
  tilted = Quaternion { w: 1_000_000, x: i32(x * rng.below(2)), z: i32(z) }
  position = [rng.between(-one, one), rng.between(-one, one), rng.between(-one, one)]
  (post, middle) = (solid([1, 9, 1]), [one / 2; 3])
  expect_plain_answers(
    post,
    Pose.new([0; 3], heading, middle),
    post,
    Pose.new(position, tilted, middle),
  )
}

// A key that mixed up these two cells' bricks would leave the second one unmarked.
test "cells that are far apart all touch, after they're added at once" {
  var sparse = Body.new([516, 12, 1], [])
  sparse.add([[513, 1, 0], [1, 9, 0]])
  above = Pose.new([-8 * one, 99 * one / 10, -8 * one])
  expect contacts(sparse, Pose.new([0; 3]), solid([20, 2, 20]), above).size == 4
}

// The largest grid, with a cell at each end of a diagonal and rows along the far one's three edges.
fn largest_skeleton() -> Body {
  far = max_side - 1
  var cells: List<Cell> = [[0; 3]]
  for n in 0..max_side { cells.extend([[n, far, far], [far, n, far], [far, far, n]]) }
  Body.new([max_side; 3], cells)
}

// These are as near as a pair comes to the two limits that `contacts` checks at run time.
test "the largest bodies touch at their far corners, with their diagonals along an axis" {
  set_time_limit(120s)
  (body, corner) = (largest_skeleton(), [max_side * one; 3])
  forward = Pose.new([0; 3], Quaternion { w: 2732, y: 1000, z: -1000 }, corner)
  backward = Pose.new([-one / 4, 0, 0], Quaternion { w: 732, y: -1000, z: 1000 }, corner)
  expect forward.origin[0] < -7094 * one and backward.origin[0] > 7094 * one
  for (first, second, sign) in [(forward, backward, 1), (backward, forward, -1)] {
    found = contacts(body, first, body, second)
    expect not found.is_empty()
    expect found.all(c => fixed.taxicab_length(c.point) < one and sign * c.normal[0] > 0)
  }
}
