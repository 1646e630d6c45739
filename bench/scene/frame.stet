// What one frame of the scene asks of the package.

import bytes { Bytes }
import voxeltouch { Body, Cell, Contact, Pose, Quaternion, Vector, one }

// Where the middle of a body's grid is, and the w, x, y and z of its rotation.
pub data Place { position: Vector, rotation: [i32; 4] }

// One pose for each body couldn't hold all of its pairs at the depths that were asked for. So the
// first body is in its pose for the frame, and the second has a place for this pair alone. `clump`
// is how many of the second's cells break off.
pub data Pair { first: Int, second: Int, place: Place, limit: Int, clump: Int, state: State }

pub type State = apart | touching | deep

pub data Frame { places: List<Place>, pairs: List<Pair> }

pub Frame is Bytes

pub fn Place.pose(self, body: Body) -> Pose {
  [w, x, y, z] = @rotation
  middle = [body.size[0] * one / 2, body.size[1] * one / 2, body.size[2] * one / 2]
  Pose.new(@position, Quaternion { w, x, y, z }, middle)
}

// The cells around one, with the nearest first.
const around: List<Cell> = List
  .filled_by(125, i => [i % 5 - 2, i / 5 % 5 - 2, i / 25 - 2])
  .sorted_by(([x, y, z]) => x * x + y * y + z * z)

// Breaks up to `count` cells off the second body of a contact, and returns how many it did.
pub fn break_off(edit body: Body, contact: Contact, count: Int) -> Int {
  [x, y, z] = contact.second_cell
  var clump = List<Cell>()
  for step in around {
    cell = [x + step[0], y + step[1], z + step[2]]
    if body.has(cell) { clump.push(cell) }
    if clump.size == count { break }
  }

  body.remove(clump)
  clump.size
}
