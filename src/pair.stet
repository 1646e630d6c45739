// Two bodies in their poses, which every stage of finding contacts works on.

import ./body { Body }
import ./pose { Pose }
import ./transform { Transform, Transforms }

// 0 is the first body of a pair, and 1 is the second.
pub type Role = Int where 0 <= it < 2

pub data Pair {
  first: read Body,
  second: read Body,
  first_pose: read Pose,
  second_pose: read Pose,
  transforms: Transforms,
}

// Returns none if the poses are too far apart for any two bodies to touch.
pub inline fn Pair.of(first: Body, first_pose: Pose, second: Body, second_pose: Pose) -> Pair? {
  claim if result is some(pair) {
    identical(pair.first, first) and identical(pair.second, second)
  }

  if transform.are_far_apart(first_pose, second_pose) { return none }
  first.prefetch_index()
  second.prefetch_index()
  transforms = Transforms.new(first_pose, second_pose)
  Pair { first, second, first_pose, second_pose, transforms }
}

pub inline fn Pair.body(self, role: Role) -> read Body {
  if role == 0 { @first } else { @second }
}

// Where the other body is in the grid of the target.
pub inline fn Pair.seen_from(self, target: Role) -> read Transform {
  if target == 0 { @transforms.second_in_first } else { @transforms.first_in_second }
}
