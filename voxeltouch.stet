// Finds where freely rotated bodies made of cubes touch.

pub module

// Every index, sum and conversion has to be proved to fit. README.md lists the few checks that are
// left for run time.
must only panic explicitly

import ./src/body
import ./src/classes
import ./src/contact
import ./src/detect
import ./src/fixed
import ./src/grid
import ./src/motion
import ./src/pose
import ./src/sweep as sweeps
import ./src/trim

pub type Body = body.Body
pub type BodyError = body.BodyError
pub type Cell = body.Cell
pub type Class = classes.Class
pub type Contact = contact.Contact
pub type Hit = sweeps.Hit
pub type Instant = motion.Instant
pub type Limit = trim.Limit
pub type Motion = motion.Motion
pub type MotionError = motion.MotionError
pub type Placement = motion.Placement
pub type Pose = pose.Pose
pub type PoseError = pose.PoseError
pub type Quaternion = pose.Quaternion

// An x, y and z in fixed point.
pub type Vector = fixed.Vector

// The side of a cell, in fixed point with 16 fractional bits.
pub const one = fixed.one

// The most cells that a body can have along one side.
pub const max_side = grid.max_side

// The end of a frame. Its moments are fixed-point fractions, from 0 to this.
pub const last_moment = motion.last_moment

// Returns up to `limit` well-spread contacts between two bodies, with the deepest first. The list
// is empty if they don't touch.
pub fn contacts(
  first: Body,
  first_pose: Pose,
  second: Body,
  second_pose: Pose,
  limit: Limit = 4,
) -> List<Contact> {
  spec all = all_contacts(first, first_pose, second, second_pose)

  claim terminates
  claim all_contacts(first, first_pose, second, second_pose) returns _
  claim result.is_empty() == all.is_empty() and result.size <= limit
  claim every found in all { found.depth <= result[0].depth }
  claim every kept in result { all.has(kept) }
  claim every kept in result { first.has(kept.first_cell) and second.has(kept.second_cell) }

  detect.find_trimmed(first, first_pose, second, second_pose, limit)
}

// Returns every contact between two bodies. The list is empty if they don't touch.
pub fn all_contacts(
  first: Body,
  first_pose: Pose,
  second: Body,
  second_pose: Pose,
) -> List<Contact> {
  claim terminates
  claim every found in result {
    first.has(found.first_cell) and second.has(found.second_cell)
  }

  detect.find_all(first, first_pose, second, second_pose)
}

// Follows two bodies through a frame, and returns where they have to stop so that neither passes
// through the other. Returns none if they only touch lightly, or not at all. A pair that starts
// with a contact deeper than 1/8 of a cell is stopped at the first moment, unless it's parting from
// no deeper than 3/8. README.md says when it counts as parting.
pub fn sweep(
  first: Body,
  first_motion: Motion,
  second: Body,
  second_motion: Motion,
  limit: Limit = 4,
) -> Hit? {
  spec at_start = contacts(first, first_motion.pose_at(0), second, second_motion.pose_at(0), limit)
  spec starts_deep = at_start.any(found => 8 * found.depth > one)

  claim terminates
  claim if at_start.any(found => 8 * found.depth > 3 * one) {
    result is some(hit) and hit.moment == 0
  }

  claim if starts_deep and sweeps.is_held(first, first_motion, second, second_motion, 0) {
    result is some(hit) and hit.moment == 0
  }

  // A pair can't sink a little further in each frame, or stay as deep as it is.
  claim if starts_deep and result is none {
    (first_end, second_end) =
      (first_motion.pose_at(last_moment), second_motion.pose_at(last_moment))
    every found in contacts(first, first_end, second, second_end, limit) {
      found.depth < at_start[0].depth
    }
  }

  claim if result is some(hit) {
    (first_pose, second_pose) =
      (first_motion.pose_at(hit.moment), second_motion.pose_at(hit.moment))
    hit.first == first_motion.at(hit.moment)
      and hit.second == second_motion.at(hit.moment)
      and hit.contacts == contacts(first, first_pose, second, second_pose, limit)
      and not hit.contacts.is_empty()
      and ((starts_deep and hit.moment == 0)
        or every found in hit.contacts { 8 * found.depth <= one })
  }

  // The claims in src/sweep.stet speak of `find_trimmed`, and this step shortens the proof.
  prove at_start
    == detect.find_trimmed(first, first_motion.pose_at(0), second, second_motion.pose_at(0), limit)

  sweeps.find_hit(first, first_motion, second, second_motion, limit)
}
