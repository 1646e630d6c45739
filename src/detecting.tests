// Helpers that the tests of contacts share.

import random { Rng }
import ./contact { Contact }
import ./detect { find_all }
import ./fixed { Vector, one }
import ./model { Placed, to_point }

pub const tenth = one / 10

pub fn contacts_of(a: Placed, b: Placed) -> List<Contact> {
  find_all(a.body(), a.pose(), b.body(), b.pose())
}

pub fn deepest(contacts: [Contact]) -> Contact {
  contacts.max_by(contact => contact.depth) else panic("there are no contacts")
}

// A step of the given length. With a negative lean, it tends to go toward low x, y and z.
pub fn random_step(edit rng: Rng, lean: F64, distance: Int) -> Vector {
  way = [rng.normal() + lean, rng.normal() + lean, rng.normal() + lean]
  length = model.inner(way, way).sqrt()
  parts = way.map(part => (part / length * F64(distance)).to_int_clamped(-one, one))
  [parts[0], parts[1], parts[2]]
}

pub fn expect_cells_hold_points(a: Placed, b: Placed) {
  for contact in contacts_of(a, b) {
    expect a.cells.has(contact.first_cell) and b.cells.has(contact.second_cell)
    to_first = a.cuboid(contact.first_cell, [1; 3]).distance(to_point(contact.point))
    to_second = b.cuboid(contact.second_cell, [1; 3]).distance(to_point(contact.point))
    expect to_first < 0.0003 and to_second < 0.0003
  }
}
