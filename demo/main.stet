// Lowers a tilted crate onto a floor. Each time that it lands, the cell that hit hardest breaks
// off, and it falls further.

import voxeltouch { Body, Contact, Pose, Quaternion, Vector, one }

const step = one / 8

fn in_cells(n: Int) -> Text { (F64(n) / F64(one)).to_fixed(2) }
fn show(v: Vector) -> Text { "({v.map(in_cells).join(", ")})" }

fn describe(contact: Contact) -> Text {
  "  at {show(contact.point)}, normal {show(contact.normal)}, depth {in_cells(contact.depth)}"
}

fn main() {
  floor = Body.filled_by([32, 2, 32], _ => true)
  floor_pose = Pose.new([0, -2 * one, 0])

  var crate = Body.filled_by([10, 10, 10], _ => true)
  crate_center = [5 * one; 3]
  tilt = Quaternion { w: 1000, x: 250, z: 200 }

  var height = 10 * one, landings = 0
  while landings < 4 {
    crate_pose = Pose.new([16 * one, height, 16 * one], tilt, pivot: crate_center)
    contacts = voxeltouch.contacts(floor, floor_pose, crate, crate_pose)
    deepest = contacts.first() else {
      height -= step
      continue
    }

    Console.print("The crate touches at a height of {in_cells(height)}:")
    for contact in contacts { Console.print(describe(contact)) }
    Console.print("  cell {deepest.second_cell} breaks off")
    crate.remove([deepest.second_cell])
    landings += 1
  }
}
