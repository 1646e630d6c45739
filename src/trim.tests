import random
import ../voxeltouch { Body, Hit, Motion, Placement, Pose }
import ./fixed { minus, plus }
import ./model
import ./plain/plain_trim
import ./samples { crate, solid, up }

fn contact_at(x: Int, z: Int, depth: Int = 0, normal: Vector = [0, one, 0]) -> Contact {
  Contact { point: [x * one, 0, z * one], normal, depth, first_cell: [0; 3], second_cell: [0; 3] }
}

fn trimmed(contacts: [Contact], limit: Limit) -> List<Contact> {
  spots = contacts.map(c => {
    ([x, y, z], [i, j, k]) = (c.point, c.normal)
    Spot {
      point: [i32(x), i32(y), i32(z)],
      normal: [i32(i), i32(j), i32(k)],
      depth: u32(c.depth),
      way: 0,
      cells: [0; 2],
    }
  })

  trim(spots, [0; 3], limit)
}

fn places(contacts: [Contact]) -> List<(Int, Int)> {
  contacts.map(contact => (contact.point[0] / one, contact.point[2] / one))
}

fn patch(width: Int, length: Int) -> List<Contact> {
  List.filled_by(width * length, i => contact_at(i % width, i / width))
}

test "a flat patch is trimmed to its corners, however narrow it is" {
  (width, length) = each((9, 9), (2, 200), (30, 3))
  corners = [(0, 0), (0, length - 1), (width - 1, 0), (width - 1, length - 1)]
  expect places(trimmed(patch(width, length), 4)).sorted() == corners
}

test "a fifth contact goes in the widest gap" {
  expect places(trimmed(patch(9, 9), 5))[4] == (4, 4)
}

test "a line keeps both of its ends, when its deepest contact is in the middle" {
  var line = patch(1, 20)
  line[8].depth = 5
  expect places(trimmed(line, 3)) == [(0, 8), (0, 19), (0, 0)]
}

test "a shallow contact with a wall is kept among many with a floor, even at the same point" {
  wall = contact_at(0, 0, 1, [one, 0, 0])
  contacts = [contact_at(0, 0, 9)] + patch(9, 9) + [contact_at(0, 5, 0, wall.normal), wall]
  expect trimmed(contacts, 2) == [contacts[0], wall]
}

test "contacts in one place are kept once" {
  expect trimmed([contact_at(1, 1, 3), contact_at(1, 1, 7), contact_at(1, 1, 7)], 4)
    == [contact_at(1, 1, 7)]
}

test "the deepest is kept, and none twice" (spots: List<(i8, i8, u8, Bool)>, limit: Limit) {
  contacts = spots.map(((x, z, depth, is_wall)) => {
    contact_at(x, z, depth, if is_wall { [one, 0, 0] } else { [0, one, 0] })
  })

  kept = trimmed(contacts, limit)
  expect kept.first()?.depth == contacts.map(contact => contact.depth).max()
  expect kept == plain_trim.trim(contacts, limit)
  expect Set.of(kept).size == kept.size
  expect kept.size == min(limit, Set.of(contacts.map(c => (c.point, c.normal))).size)
}

// The rest are about the contacts of real bodies.

// The crate is 1/16 into a floor that's 2 cells thick, and is lined up with its cells.
const crate_place = [8 * one, 2 * one - one / 16, 8 * one]
const crate_middle = [10 * one, 2 * one, 10 * one]

// Whether a point is strictly inside the contacts that push one way, as seen along that way.
fn is_held(point: Vector, contacts: [Contact], way: Vector) -> Bool {
  pushing = contacts.filter(c => taxicab_length(minus(c.normal, way)) <= 3)
  arms = pushing.map(c => minus(c.point, point))
  not arms.is_empty() and arms.all(a => arms.any(b => dot(cross(a, b), way) > one.pow(3) / 100))
}

test "a crate is held up on all sides by a floor with a chip under its corner" {
  var floor = solid([60, 2, 20])
  floor.remove([[11, 1, 11], [8, 1, 8]][..each(1, 2)])
  (here, pose) = (Pose.new([0; 3]), Pose.new(crate_place))
  expect is_held(crate_middle, voxeltouch.contacts(floor, here, crate(), pose), up)
  expect is_held(crate_middle, voxeltouch.contacts(crate(), pose, floor, here), [0, -one, 0])

  at_rest = Placement { position: [0; 3] }
  fall = Motion.new(
    Placement { position: [8 * one, 3 * one, 8 * one] },
    Placement { position: [8 * one, one, 8 * one] },
  )
  hit = voxeltouch.sweep(floor, Motion.new(at_rest, at_rest), crate(), fall)
  expect hit is some(Hit { contacts, .. }) and is_held(crate_middle, contacts, up)
}

test "a crate keeps a contact with each wall that it's pressed into, however lightly" {
  room = Body.filled_by([20, 10, 20], cell => cell.any(n => n < 2))
  (depth, limit) = each((one / 32, 4), (1, 4), (0, 6))
  pose = Pose.new([2 * one - depth, crate_place[1], 2 * one - depth])
  kept = voxeltouch.contacts(room, Pose.new([0; 3]), crate(), pose, limit)
  expect Set.of(kept.map(c => c.normal)) == Set.of([[one, 0, 0], up, [0, 0, one]])
}

// The crate's first corner is at this x and z, and is 1/16 into a floor of 20 by 2 by 20.
fn contacts_on_floor(x_and_z: Int, limit: Limit = 4) -> List<Contact> {
  pose = Pose.new([x_and_z, crate_place[1], x_and_z])
  voxeltouch.contacts(solid([20, 2, 20]), Pose.new([0; 3]), crate(), pose, limit)
}

test "a crate on the corner of a floor keeps only contacts that are half a cell apart" {
  (near, further, y) = (20 * one - one / 8, 20 * one - one / 4, crate_place[1])
  expect contacts_on_floor(near).map(c => (c.point, c.normal, c.depth))
    == [([near, y, near], up, one / 16)]
  expect contacts_on_floor(further).map(c => c.point)
    == [[further, y, further], [20 * one, 2 * one, 20 * one]]
}

test "a crate on a floor gets just its four lower corners, however high the limit is" {
  expect contacts_on_floor(2 * one, limit: 100).map(c => c.point).sorted()
    == [(2, 2), (2, 6), (6, 2), (6, 6)].map(((x, z)) => [x * one, crate_place[1], z * one])
}

test "a crate that's well supported by a chipped floor still is after trimming" (seed: u32) {
  var rng = random.new(seed)
  for _ in 0..20 {
    floor = Body.filled_by([14, 2, 14], cell => cell[1] == 0 or rng.chance(0.9))
    tilt = model.random_rotation(edit rng)
    here = Pose.new([0; 3], tilt)
    (pose, way) = (Pose.new(here.to_world(crate_place), tilt), here.to_world(up))
    all = voxeltouch.all_contacts(floor, here, crate(), pose)
    around = [[-one, 0, -one], [-one, 0, one], [one, 0, -one], [one, 0, one]]
    if around.all(step => is_held(here.to_world(plus(crate_middle, step)), all, way)) {
      kept = voxeltouch.contacts(floor, here, crate(), pose)
      expect is_held(here.to_world(crate_middle), kept, way)
    }
  }
}

// On a circle, every point widens the footing.
test "a wall that's only flush never takes a deeper contact's place" (seed: u32) {
  var rng = random.new(seed)
  circle = [(5, 0), (4, 3), (0, 5), (-3, 4), (-5, 0), (-4, -3), (0, -5), (3, -4)]
  feet = circle.filter(_ => rng.chance(0.7)).map(((x, z)) => contact_at(x, z, rng.between(1, 99)))
  walls = [[one, 0, 0], [-one, 0, 0], [0, 0, one]].flat_map(normal => {
    List.filled_by(rng.below(3), i => contact_at(rng.between(-99, 99), 50 * i, 0, normal))
  })

  var contacts = feet + walls
  rng.shuffle(edit contacts)
  for limit in 1..=14 {
    kept = trimmed(contacts, limit)
    expect kept.count(c => c.depth > 0) == min(limit, feet.size)
    expect kept.size == min(limit, contacts.size)
  }
}
