import random
import ./plain/plain_trim

fn contact_at(x: Int, z: Int, depth: Int = 0, normal: Vector = [0, one, 0]) -> Contact {
  Contact { point: [x * one, 0, z * one], normal, depth, first_cell: [0; 3], second_cell: [0; 3] }
}

fn trimmed(contacts: [Contact], limit: Limit) -> List<Contact> {
  spots = contacts.map(c => {
    ([x, y, z], [i, j, k]) = (c.point, c.normal)
    Spot {
      point: [i32(x), i32(y), i32(z)],
      normal: [i32(i), i32(j), i32(k)],
      depth: u32(c.depth),
      way: 0,
      cells: [0; 2],
    }
  })

  trim(spots, [0; 3], limit)
}

fn places(contacts: [Contact]) -> List<(Int, Int)> {
  contacts.map(contact => (contact.point[0] / one, contact.point[2] / one))
}

fn patch(width: Int, length: Int) -> List<Contact> {
  List.filled_by(width * length, i => contact_at(i % width, i / width))
}

test "a flat patch is trimmed to its corners, however narrow it is" {
  (width, length) = each((9, 9), (2, 200), (30, 3))
  corners = [(0, 0), (0, length - 1), (width - 1, 0), (width - 1, length - 1)]
  expect places(trimmed(patch(width, length), 4)).sorted() == corners
}

test "a fifth contact goes in the widest gap" {
  expect places(trimmed(patch(9, 9), 5))[4] == (4, 4)
}

test "a line keeps both of its ends, when its deepest contact is in the middle" {
  var line = patch(1, 20)
  line[8].depth = 5
  expect places(trimmed(line, 3)) == [(0, 8), (0, 19), (0, 0)]
}

test "a shallow contact with a wall is kept among many with a floor, even at the same point" {
  wall = contact_at(0, 0, 1, [one, 0, 0])
  contacts = [contact_at(0, 0, 9)] + patch(9, 9) + [contact_at(0, 5, 0, wall.normal), wall]
  expect trimmed(contacts, 2) == [contacts[0], wall]
}

test "contacts in one place are kept once" {
  expect trimmed([contact_at(1, 1, 3), contact_at(1, 1, 7), contact_at(1, 1, 7)], 4)
    == [contact_at(1, 1, 7)]
}

test "the deepest is kept, and none twice" (spots: List<(i8, i8, u8, Bool)>, limit: Limit) {
  contacts = spots.map(((x, z, depth, is_wall)) => {
    contact_at(x, z, depth, if is_wall { [one, 0, 0] } else { [0, one, 0] })
  })

  kept = trimmed(contacts, limit)
  expect kept.first()?.depth == contacts.map(contact => contact.depth).max()
  expect kept == plain_trim.trim(contacts, limit)
  expect Set.of(kept).size == kept.size
  expect kept.size == min(limit, Set.of(contacts.map(c => (c.point, c.normal))).size)
}

// On a circle, every point widens the footing.
test "a wall that's only flush never takes a deeper contact's place" (seed: u32) {
  var rng = random.new(seed)
  circle = [(5, 0), (4, 3), (0, 5), (-3, 4), (-5, 0), (-4, -3), (0, -5), (3, -4)]
  feet = circle.filter(_ => rng.chance(0.7)).map(((x, z)) => contact_at(x, z, rng.between(1, 99)))
  walls = [[one, 0, 0], [-one, 0, 0], [0, 0, one]].flat_map(normal => {
    List.filled_by(rng.below(3), i => contact_at(rng.between(-99, 99), 50 * i, 0, normal))
  })

  var contacts = feet + walls
  rng.shuffle(edit contacts)
  for limit in 1..=14 {
    kept = trimmed(contacts, limit)
    expect kept.count(c => c.depth > 0) == min(limit, feet.size)
    expect kept.size == min(limit, contacts.size)
  }
}
