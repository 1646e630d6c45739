import random { Rng }
import ./cube { tolerance }
import ./detecting { contacts_of, deepest, expect_cells_hold_points, random_step, tenth }
import ./fixed { half, minus, one, plus, times }
import ./model { Placed, do_overlap, overlap, overlap_along, placed_box, random_placed, to_point }
import ./pose { Quaternion }
import ./samples { all_cells, crate, solid, up }

// An eighth of a turn has these two parts.
const cosine: i32 = 992_008_094
const sine: i32 = 410_903_207

// Slides the second body in from a random side, in steps of the given distance, and stops at the
// first step where it touches. Returns none if it never does.
fn press_together(edit rng: Rng, a: Placed, b: Placed, distance: Int) -> Placed? {
  (first, second) = (a.body(), b.body())
  step = random_step(edit rng, 0.0, distance)
  steps = (a.size.sum() + b.size.sum() + 6) * half / distance
  var placed = Placed { ..b, position: minus(a.position, times(step, steps)) }
  for _ in 0..steps {
    placed.position = plus(placed.position, step)
    if not find_all(first, a.pose(), second, placed.pose()).is_empty() { return placed }
  }

  none
}

test "a box that has sunk into a floor is pushed straight up at its lower vertices" {
  depth = each(tenth, one, 5 * half)
  pose = Pose.new([8 * one + 9, 8 * one - depth, 7 * one])
  contacts = find_all(solid([20, 8, 20]), Pose.new([0; 3]), crate(), pose)
  expect contacts.size == 4
  expect contacts.all(c => c.normal == up and c.depth == depth and c.point[1] == 8 * one - depth)
}

test "a box on a floor isn't caught on the seams between its cells" (x: u16, turn: i16) {
  pose = Pose.new([8 * one + x, one, 8 * one], Quaternion { w: 500, y: turn })
  contacts = find_all(solid([20, 1, 20]), Pose.new([0; 3]), solid([3, 2, 1]), pose)
  expect contacts.size >= 4 and contacts.all(c => c.normal == up and c.depth == 0)
}

test "crossed beams touch where their edges cross" {
  // Each is turned to put an edge toward the other, this far from its middle.
  half_diagonal = 92_682
  position = [tenth, 2 * half_diagonal - tenth, 3 * tenth]
  lower = Pose.new([0; 3], Quaternion { w: cosine, x: sine }, [5 * one, one, one])
  upper = Pose.new(position, Quaternion { w: cosine, z: sine }, [one, one, 5 * one])
  contacts = find_all(solid([10, 2, 2]), lower, solid([2, 2, 10]), upper)
  expect (deepest(contacts).depth - tenth).abs() <= 2 * tolerance
  expect contacts.all(c => c.normal == up)
  expect contacts.all(
    c => fixed.taxicab_length(minus(c.point, [tenth, half_diagonal, 0])) < 3 * tenth
  )
}

test "a body that's wholly inside another is pushed out by the nearest way" {
  pose = Pose.new([14 * one, 14 * one, 5 * one])
  contacts = find_all(solid([30, 30, 30]), Pose.new([0; 3]), solid([2, 2, 2]), pose)
  expect deepest(contacts).normal == [0, 0, -one] and deepest(contacts).depth == 7 * one
}

test "the normal points from the first body to the second, and each has its own cell" {
  (floor, cube) = (solid([9, 1, 9]), solid([1, 1, 1]))
  contacts = find_all(cube, Pose.new([4 * one, one - tenth, 4 * one]), floor, Pose.new([0; 3]))
  expect deepest(contacts).normal == [0, -one, 0]
  expect (deepest(contacts).first_cell, deepest(contacts).second_cell) == ([0, 0, 0], [4, 0, 4])
}

test "for two boxes that have just met, the deepest contact is the shortest push" (seed: u32) {
  var rng = random.new(seed)
  (a, b) = (random_placed(edit rng, 5), random_placed(edit rng, 5))
  first = Placed { ..a, cells: all_cells(a.size) }
  second =
    press_together(edit rng, first, Placed { ..b, cells: all_cells(b.size) }, tenth) else return
  contact = deepest(contacts_of(first, second))
  (one_box, other_box) = (first.cuboid([0; 3], a.size), second.cuboid([0; 3], b.size))
  shortest = overlap(one_box, other_box)
  (depth, normal) = (F64(contact.depth) / 65_536.0, to_point(contact.normal))
  expect (overlap_along(one_box, other_box, normal) - shortest).abs() < 0.001

  // Where two edges cross, one may end before it has passed right through the other. Its vertex is
  // then less deep than the boxes' overlap.
  is_on_face =
    [one_box, other_box].any(box => box.axes.any(axis => model.inner(axis, normal).abs() > 0.9999))
  expect (if is_on_face { shortest } else { shortest / 2.0 }) - 0.001 < depth < shortest + 0.001
}

test "bodies that overlap always get a contact, and none is in empty space" (seed: u32) {
  var rng = random.new(seed)
  (a, b) = (random_placed(edit rng, 5), random_placed(edit rng, 5))
  contacts = contacts_of(a, b)
  if contacts.is_empty() { expect not do_overlap(a, b) }
  (first_cubes, second_cubes) = (a.cubes(), b.cubes())
  for contact in contacts {
    (point, normal) = (to_point(contact.point), to_point(contact.normal))
    expect first_cubes.any(cube => cube.distance(point) < 0.0003)
    expect second_cubes.any(cube => cube.distance(point) < 0.0003)
    expect a.cells.has(contact.first_cell) and b.cells.has(contact.second_cell)
    expect contact.depth >= 0 and (model.inner(normal, normal) - 1.0).abs() < 0.0001
  }
}

test "each of a contact's cells holds its point" (seed: u32) {
  var rng = random.new(seed)
  expect_cells_hold_points(random_placed(edit rng, 7), random_placed(edit rng, 7))
}

test "a contact's cell holds its point when a block was grown from its far end" {
  notched = Placed {
    size: [3, 3, 3],
    cells: all_cells([3; 3]).filter(cell => cell != [0, 0, 1] and cell != [0, 2, 1]),
    position: [0; 3],
    rotation: Quaternion {},
  }

  cube = Placed {
    size: [1, 1, 1],
    cells: [[0, 0, 0]],
    position: [-each(0, tenth, 4 * tenth), 0, 0],
    rotation: Quaternion { w: cosine, x: sine },
  }

  expect_cells_hold_points(notched, cube)
  expect_cells_hold_points(cube, notched)
}

test "a box that's deep in a floor keeps its depth while it grazes a wall" {
  depth = each(tenth, half, one, 3 * half, 5 * half)
  room = Body.filled_by([20, 20, 20], ([x, y, _]) => x < 6 or y < 8)
  pose = Pose.new([6 * one - 100, 8 * one - depth, 7 * one])
  contacts = find_all(room, Pose.new([0; 3]), crate(), pose)
  expect (deepest(contacts).normal, deepest(contacts).depth) == (up, depth)
  expect contacts.any(c => c.normal == [one, 0, 0] and c.depth == 100)
}

test "a box that's pressed into the corner of a room is pushed back into the room" {
  (wall, tenths) = each((12, 4), (12, 6), (12, 9), (12, 20), (12, 30), (2, 7), (1, 6))
  depth = tenths * one / 10
  room = Body.filled_by([30, 30, 30], ([x, y, _]) => x < wall or y < 14)
  pose = Pose.new([wall * one - depth, 14 * one - depth, 13 * one])
  contacts = find_all(room, Pose.new([0; 3]), crate(), pose)
  expect Set.of(contacts.map(c => (c.normal, c.depth)))
    == Set.of([([one, 0, 0], depth), (up, depth)])
}

test "a box in a corner is pushed straight out of each wall, however thin they are" (seed: u32) {
  var rng = random.new(seed)
  walls = samples.random_size(edit rng, 4)
  room = Body.filled_by([14; 3], cell => 3.any_below(axis => cell[axis] < walls[axis]))
  box = solid(plus(samples.random_size(edit rng, 4), [2; 3]))
  depths = [rng.between(-half, one), rng.between(tenth, one), rng.between(tenth, one)]
  pose = Pose.new(minus(times(walls, one), depths))
  ways_out = [([one, 0, 0], depths[0]), (up, depths[1]), ([0, 0, one], depths[2])]
  for contact in find_all(room, Pose.new([0; 3]), box, pose) {
    expect contact.depth == 0 or ways_out.has((contact.normal, contact.depth))
  }
}

test "a tilted box that has sunk into a floor keeps its depth while it grazes a lone cell" {
  rotation = Quaternion { w: 7, x: -3, y: -5, z: -9 }
  box = placed_box([4; 3], [5 * one + 9 * tenth, 0, 5 * one + 3 * tenth], rotation)
    .stood_at(one - 3 * tenth)
  room = Body.filled_by([12, 8, 12], cell => cell[1] == 0 or cell == [7, 2, 2])
  contacts = find_all(room, Pose.new([0; 3]), box.body(), box.pose())
  expect contacts.any(contact => contact.first_cell == [7, 2, 2])
  expect (deepest(contacts).normal, deepest(contacts).depth) == (up, 3 * tenth)
}

// The floor is the lowest layer, and nothing stands on it. From two layers up there's clutter, less
// the cells that the box would do more than graze.
test "a box that has sunk into a floor keeps its depth, whatever else it grazes" (seed: u32) {
  var rng = random.new(seed)
  for _ in 0..10 {
    (size, depth) = (plus(samples.random_size(edit rng, 4), [1; 3]), rng.between(tenth, half))
    parts = List.filled_by(3, _ => i32(rng.between(-1000, 1000)))
    rotation = Quaternion { w: 500, x: parts[0], y: parts[1], z: parts[2] }
    box = placed_box(size, [rng.below(one), 0, rng.below(one)], rotation).stood_at(-depth)
    grid = Placed {
      size: [10, 6, 10],
      cells: [],
      position: [0, 2 * one, 0],
      rotation: Quaternion {},
    }

    (whole, graze) = (box.cuboid([0; 3], size), F64(depth / 3) / 65_536.0)
    room = Body.filled_by(grid.size, cell => {
      cell[1] == 0 or (cell[1] >= 2 and overlap(grid.cuboid(cell, [1; 3]), whole) < graze)
    })

    (body, pose) = (box.body(), box.pose())
    expect (deepest(find_all(room, grid.pose(), body, pose)).depth - depth).abs() <= 2 * tolerance
    expect (deepest(find_all(body, pose, room, grid.pose())).depth - depth).abs() <= 2 * tolerance
  }
}

// Shakes a small body down into the hollows of a rough slope, and takes back each step that
// touches.
test "a light touch never gets a deep contact" (seed: u32) {
  var rng = random.new(seed)
  slope = Body.filled_by([5, 5, 5], cell => rng.chance(if cell.sum() < 7 { 0.85 } else { 0.1 }))
  slope_pose = Pose.new([-5 * half; 3])
  var piece = random_placed(edit rng, 3)
  body = piece.body()
  piece.position = [rng.below(2 * one), rng.below(2 * one), rng.below(2 * one)]
  while not find_all(slope, slope_pose, body, piece.pose()).is_empty() {
    piece.position = plus(piece.position, [half; 3])
  }

  for _ in 0..200 {
    clear = piece.position
    piece.position = plus(clear, random_step(edit rng, -0.7, tenth))
    contacts = find_all(slope, slope_pose, body, piece.pose())
    expect contacts.all(contact => contact.depth <= 2 * (tenth + 2 * tolerance))
    if not contacts.is_empty() { piece.position = clear }
  }
}

// Ground with a pit that fits a grid of this size, and a few more cells missing. The pit is open on
// some sides, which makes a socket, a trench, a ledge or the corner of a room.
fn ground_around(edit rng: Rng, size: [Int; 3], thickness: Int) -> Body {
  is_open = List.filled_by(3, _ => rng.chance(0.5))
  roughness = [0.0, 0.0, 0.02, 0.2][rng.below(4)]
  Body.filled_by(plus(size, [2 * thickness; 3]), cell => {
    is_in_pit = 3.all_below(axis => {
      thickness <= cell[axis] and (is_open[axis] or cell[axis] < thickness + size[axis])
    })

    not is_in_pit and not rng.chance(roughness)
  })
}

// Taking the step back would part the bodies, so they overlap by no more than its length.
test "after a step of up to a cell into a pit's walls, no contact is twice that deep" (seed: u32) {
  var rng = random.new(seed)
  (piece, thickness, slack) = (random_placed(edit rng, 4), 1 + rng.below(6), rng.below(2))
  (body, ground) = (piece.body(), ground_around(edit rng, plus(piece.size, [slack; 3]), thickness))
  ground_pose = Pose.new([-thickness * one; 3])
  for _ in 0..20 {
    // With slack, the piece starts a tenth of a cell from the walls, and is tilted by less.
    tilts = List.filled_by(3, _ => i32(slack * rng.between(-4, 4)))
    rotation = Quaternion { w: 1000, x: tilts[0], y: tilts[1], z: tilts[2] }
    distance = rng.between(tenth, one)
    pose = Pose.new(plus([slack * tenth; 3], random_step(edit rng, -0.7, distance)), rotation)
    contacts = find_all(ground, ground_pose, body, pose) + find_all(body, pose, ground, ground_pose)
    expect contacts.all(contact => contact.depth <= 2 * (distance + 2 * tolerance))
  }
}
