// Finds where freely rotated bodies made of cubes touch.

pub module

import ./src/body
import ./src/brick
import ./src/contact
import ./src/fixed
import ./src/pose

pub type Body = body.Body
pub type BodyError = body.BodyError
pub type Cell = body.Cell
pub type Class = brick.Class
pub type Contact = contact.Contact
pub type Pose = pose.Pose
pub type PoseError = pose.PoseError
pub type Quaternion = pose.Quaternion

// An x, y and z in fixed point.
pub type Vector = fixed.Vector

// The side of a cell, in fixed point with 16 fractional bits.
pub const one = fixed.one

// The most cells that a body can have along one side.
pub const max_side = body.max_side

// Returns every contact between two bodies. The list is empty if they don't touch.
pub fn all_contacts(
  first: Body,
  first_pose: Pose,
  second: Body,
  second_pose: Pose,
) -> List<Contact> {
  contact.find_all(first, first_pose, second, second_pose)
}
