// The contacts that trimming leaves to a crate on a floor. trim.tests trims lists that are made up.

import random
import ../voxeltouch { Body, Contact, Hit, Limit, Motion, Placement, Pose }
import ./fixed { Vector, cross, dot, minus, one, plus, taxicab_length }
import ./model
import ./samples { crate, solid, up }

// The crate is 1/16 into a floor that's 2 cells thick, and is lined up with its cells.
const crate_place = [8 * one, 2 * one - one / 16, 8 * one]
const crate_middle = [10 * one, 2 * one, 10 * one]

// Whether a point is strictly inside the contacts that push one way, as seen along that way.
fn is_held(point: Vector, contacts: [Contact], way: Vector) -> Bool {
  pushing = contacts.filter(c => taxicab_length(minus(c.normal, way)) <= 3)
  arms = pushing.map(c => minus(c.point, point))
  not arms.is_empty() and arms.all(a => arms.any(b => dot(cross(a, b), way) > one.pow(3) / 100))
}

test "a crate is held up on all sides by a floor with a chip under its corner" {
  var floor = solid([60, 2, 20])
  floor.remove([[11, 1, 11], [8, 1, 8]][..each(1, 2)])
  (here, pose) = (Pose.new([0; 3]), Pose.new(crate_place))
  expect is_held(crate_middle, voxeltouch.contacts(floor, here, crate(), pose), up)
  expect is_held(crate_middle, voxeltouch.contacts(crate(), pose, floor, here), [0, -one, 0])

  at_rest = Placement { position: [0; 3] }
  fall = Motion.new(
    Placement { position: [8 * one, 3 * one, 8 * one] },
    Placement { position: [8 * one, one, 8 * one] },
  )
  hit = voxeltouch.sweep(floor, Motion.new(at_rest, at_rest), crate(), fall)
  expect hit is some(Hit { contacts, .. }) and is_held(crate_middle, contacts, up)
}

test "a crate that's well supported by a chipped floor still is after trimming" (seed: u32) {
  var rng = random.new(seed)
  for _ in 0..20 {
    floor = Body.filled_by([14, 2, 14], cell => cell[1] == 0 or rng.chance(0.9))
    tilt = model.random_rotation(edit rng)
    here = Pose.new([0; 3], tilt)
    (pose, way) = (Pose.new(here.to_world(crate_place), tilt), here.to_world(up))
    all = voxeltouch.all_contacts(floor, here, crate(), pose)
    around = [[-one, 0, -one], [-one, 0, one], [one, 0, -one], [one, 0, one]]
    if around.all(step => is_held(here.to_world(plus(crate_middle, step)), all, way)) {
      kept = voxeltouch.contacts(floor, here, crate(), pose)
      expect is_held(here.to_world(crate_middle), kept, way)
    }
  }
}

test "a crate keeps a contact with each wall that it's pressed into, however lightly" {
  room = Body.filled_by([20, 10, 20], cell => cell.any(n => n < 2))
  (depth, limit) = each((one / 32, 4), (1, 4), (0, 6))
  pose = Pose.new([2 * one - depth, crate_place[1], 2 * one - depth])
  kept = voxeltouch.contacts(room, Pose.new([0; 3]), crate(), pose, limit)
  expect Set.of(kept.map(c => c.normal)) == Set.of([[one, 0, 0], up, [0, 0, one]])
}

// The crate's first corner is at this x and z, and is 1/16 into a floor of 20 by 2 by 20.
fn contacts_on_floor(x_and_z: Int, limit: Limit = 4) -> List<Contact> {
  pose = Pose.new([x_and_z, crate_place[1], x_and_z])
  voxeltouch.contacts(solid([20, 2, 20]), Pose.new([0; 3]), crate(), pose, limit)
}

test "a crate on the corner of a floor keeps only contacts that are half a cell apart" {
  (near, further, y) = (20 * one - one / 8, 20 * one - one / 4, crate_place[1])
  expect contacts_on_floor(near).map(c => (c.point, c.normal, c.depth))
    == [([near, y, near], up, one / 16)]
  expect contacts_on_floor(further).map(c => c.point)
    == [[further, y, further], [20 * one, 2 * one, 20 * one]]
}

test "a crate on a floor gets just its four lower corners, however high the limit is" {
  expect contacts_on_floor(2 * one, limit: 100).map(c => c.point).sorted()
    == [(2, 2), (2, 6), (6, 2), (6, 6)].map(((x, z)) => [x * one, crate_place[1], z * one])
}
