// Lowers a tilted crate onto a floor. Each time that it lands, the cell that hit hardest breaks
// off, and it falls further. Then throws a chip at a thin wall, which a sweep stops it at.

import voxeltouch { Body, Contact, Motion, Placement, Pose, Quaternion, Vector, last_moment, one }

const step = one / 8

fn in_cells(n: Int) -> Text { (F64(n) / F64(one)).to_fixed(2) }
fn show(v: Vector) -> Text { "({v.map(in_cells).join(", ")})" }

fn describe(contact: Contact) -> Text {
  "  at {show(contact.point)}, normal {show(contact.normal)}, depth {in_cells(contact.depth)}"
}

fn main() {
  lower_crate()
  throw_chip()
}

fn lower_crate() {
  floor = Body.filled_by([32, 2, 32], _ => true)
  floor_pose = Pose.new([0, -2 * one, 0])

  var crate = Body.filled_by([10, 10, 10], _ => true)
  crate_center = [5 * one; 3]
  tilt = Quaternion { w: 1000, x: 250, z: 200 }

  var height = 10 * one, landings = 0
  while landings < 4 {
    crate_pose = Pose.new([16 * one, height, 16 * one], tilt, pivot: crate_center)
    contacts = voxeltouch.contacts(floor, floor_pose, crate, crate_pose)
    deepest = contacts.first() else {
      height -= step
      continue
    }

    Console.print("The crate touches at a height of {in_cells(height)}:")
    for contact in contacts { Console.print(describe(contact)) }
    Console.print("  cell {deepest.second_cell} breaks off")
    crate.remove([deepest.second_cell])
    landings += 1
  }
}

// The chip moves five cells a frame, and no frame would end with it in the wall.
fn throw_chip() {
  (wall, chip) = (Body.filled_by([1, 20, 20], _ => true), Body.filled_by([2; 3], _ => true))
  at_rest = Placement { position: [0; 3] }
  wall_motion = Motion.new(at_rest, at_rest)

  var place = Placement { position: [-7 * one, 10 * one, 10 * one] }, speed = 5 * one
  for frame in 1..=3 {
    [x, y, z] = place.position
    target = Placement { ..place, position: [x + speed, y, z] }
    motion = Motion.new(place, target, pivot: [one; 3])
    if voxeltouch.sweep(wall, wall_motion, chip, motion) is some(hit) {
      Console.print("The chip hits {100 * hit.moment / last_moment}% into frame {frame}:")
      for contact in hit.contacts { Console.print(describe(contact)) }

      // An engine would solve the contacts here, and then sweep the rest of the frame.
      (place, speed) = (hit.second, -speed / 2)
    } else {
      place = target
    }

    Console.print("After frame {frame}, the chip is at {show(place.position)}")
  }
}
